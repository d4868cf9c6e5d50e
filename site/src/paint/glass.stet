// Paints the glass and the water in it.
import browser
import math { tau }
import ../glass { Glass }
import ../layout { Area }
import ../vector { Vector }
import ./brush { Pen, across, fill_area, fill_rounded, stroke_line }

pub fn paint(pen: Pen, tumbler: Glass) {
  Area { left, top, right, bottom } = layout.glass
  if tumbler.water > 0 {
    pen.fill_style = across(pen, left, right, ["#79c6e4e0", "#2d7fa6d9", "#2d7fa6d9", "#5fb2d4e0"])
    fill_area(pen, Area { ..layout.glass.grown(-2.0, 0.0), top: tumbler.surface() })
    pen.fill_style = "#a9e0f4"
    trace_level(pen, tumbler.surface(), 2.0)
    pen.fill()
  }

  pen.fill_style = across(pen, left, right, ["#ffffff38", "#ffffff0a", "#ffffff08", "#ffffff26"])
  fill_area(pen, layout.glass)
  pen.fill_style = "#ffffff40"
  fill_rounded(pen, left + 11.0, top + 16.0, 5.0, bottom - top - 34.0, 2.5)
  pen.fill_style = "#d8f0f880"
  fill_area(pen, Area { left, top: bottom, right, bottom: layout.sink_edge })
  pen.stroke_style = "#dff3faa6"
  pen.line_width = 2
  for x in [left, right] {
    stroke_line(pen, Vector { x, y: top }, Vector { x, y: layout.sink_edge })
  }

  trace_level(pen, top, 0.0)
  pen.stroke()
}

// A level circle inside the glass, seen from a little above.
fn trace_level(pen: Pen, y: F64, inset: F64) {
  pen.begin_path()
  pen.ellipse(
    layout.glass.center().x,
    y,
    (layout.glass.right - layout.glass.left) / 2.0 - inset,
    5,
    0,
    0,
    tau,
  )
}
