// Paints the glasses and the water in them.
import browser
import math { tau }
import ../glass { Glass, Glasses, Tint }
import ../layout { Area }
import ../vector { Vector }
import ./brush { Pen, across, fill_area, fill_circle, fill_rounded, stroke_line }

table color_of(tint: Tint) -> Str {
  :blue  => "#6aa8ff"
  :amber => "#ffb03a"
}

pub fn paint(pen: Pen, glasses: Glasses, now: Int) {
  for tint in Tint.all {
    if glasses.get(tint).water > 0 { paint_water(pen, glasses.get(tint)) }
    paint_glass(pen, glasses.get(tint).area(), color_of(tint))
  }

  for tint in Tint.all {
    if glasses.get(tint).is_running_over(now) { paint_overflow(pen, glasses.get(tint).area()) }
  }
}

fn paint_water(pen: Pen, tumbler: Glass) {
  area = tumbler.area()
  level = if tumbler.is_full() { area.top } else { tumbler.surface() }
  pen.fill_style =
    across(pen, area.left, area.right, ["#79c6e4e0", "#2d7fa6d9", "#2d7fa6d9", "#5fb2d4e0"])
  fill_area(pen, Area { ..area.grown(-2.0, 0.0), top: level })
  pen.fill_style = "#a9e0f4"
  trace_level(pen, area, level, 2.0)
  pen.fill()
}

fn paint_glass(pen: Pen, area: Area, color: Str) {
  Area { left, top, right, bottom } = area
  pen.fill_style = across(pen, left, right, ["{color}60", "{color}1c", "{color}18", "{color}48"])
  fill_area(pen, area)
  pen.fill_style = "#ffffff40"
  fill_rounded(pen, left + 11.0, top + 16.0, 5.0, bottom - top - 34.0, 2.5)
  pen.fill_style = "{color}d0"
  fill_area(pen, Area { left, top: bottom, right, bottom: layout.sink_edge })
  pen.stroke_style = "{color}e0"
  pen.line_width = 2
  for x in [left, right] {
    stroke_line(pen, Vector { x, y: top }, Vector { x, y: layout.sink_edge })
  }

  trace_level(pen, area, top, 0.0)
  pen.stroke()
}

// Water heaps up over the rim, runs down both sides and drips down the front.
fn paint_overflow(pen: Pen, area: Area) {
  Area { left, top, right, .. } = area
  pen.fill_style = "#a9e0f4e6"
  pen.stroke_style = "#a9e0f4e6"
  pen.begin_path()
  pen.ellipse(area.center().x, top, (right - left) / 2.0 + 3.0, 8, 0, 0, tau)
  pen.fill()
  pen.line_width = 5
  for (wall, out) in [(left, -1.0), (right, 1.0)] {
    pen.begin_path()
    pen.move_to(wall, top - 1.0)
    pen.quadratic_curve_to(wall + 6.0 * out, top, wall + 5.0 * out, top + 20.0)
    pen.line_to(wall + 4.0 * out, layout.sink_edge - 22.0)
    pen.quadratic_curve_to(
      wall + 4.0 * out,
      layout.sink_edge - 3.0,
      wall + 20.0 * out,
      layout.sink_edge - 2.0,
    )
    pen.stroke()
  }

  pen.line_width = 4
  for (along, length) in [(27.0, 34.0), (52.0, 72.0), (76.0, 48.0)] {
    end = Vector { x: left + along, y: top + length }
    stroke_line(pen, Vector { ..end, y: top + 8.0 }, end)
    fill_circle(pen, end, 4.0)
  }
}

// A level circle inside the glass, seen from a little above.
fn trace_level(pen: Pen, area: Area, y: F64, inset: F64) {
  pen.begin_path()
  pen.ellipse(area.center().x, y, (area.right - area.left) / 2.0 - inset, 5, 0, 0, tau)
}
