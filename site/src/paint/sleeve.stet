// Paints an arm in a knitted sleeve, which reaches in from the left.
import browser
import ../layout { Area, sleeve }
import ../vector { Vector }
import ./brush { Pen, down, fill_area, fill_rounded, stroke_line }

const stitch = 12.0
const cuff_width = 38.0

pub fn paint(pen: Pen, visible: Area) {
  paint_hand(pen, sleeve.right, sleeve.center().y)
  paint_cuff(pen, sleeve.right - cuff_width, sleeve.center().y)
  pen.save()
  trace_arm(pen, visible.left)
  pen.fill_style = "#8f5c16"
  pen.fill()
  pen.clip()
  paint_knitting(pen, visible.left)
  shades = [
    "rgb(255 236 190 / 0.2)",
    "rgb(60 30 0 / 0)",
    "rgb(40 18 0 / 0.12)",
    "rgb(20 8 0 / 0.7)",
  ]
  pen.fill_style = down(pen, sleeve.top - 6.0, sleeve.bottom + 8.0, shades)
  fill_area(pen, Area { ..sleeve.grown(0.0, 20.0), left: visible.left })
  pen.restore()
}

fn trace_arm(pen: Pen, left: F64) {
  (top, bottom, end) = (sleeve.top, sleeve.bottom, sleeve.right - cuff_width + 4.0)
  pen.begin_path()
  pen.move_to(left - 1.0, top - 6.0)
  pen.line_to(0, top - 4.0)
  pen.bezier_curve_to(60, top + 2.0, end, top - 12.0, end, top + 24.0)
  pen.line_to(end, bottom - 24.0)
  pen.bezier_curve_to(end, bottom + 16.0, 60, bottom + 4.0, 0, bottom + 8.0)
  pen.line_to(left - 1.0, bottom + 10.0)
  pen.close_path()
}

// Each stitch is a small arrowhead that points toward the wrist.
fn paint_knitting(pen: Pen, left: F64) {
  columns = ((sleeve.right - left) / 8.0).ceil().to_int_clamped(0, 600)
  pen.line_width = 4.6
  for row in 0..12 {
    y = sleeve.top - 8.0 + stitch * F64(row)
    pen.stroke_style = if row == 3 or row == 8 { "#efe0bd" } else { "#d99b34" }
    pen.begin_path()
    for column in 0..=columns {
      x = sleeve.right - 8.0 * F64(column)
      for side in [-1.0, 1.0] {
        pen.move_to(x - 5.0, y + 3.9 * side)
        pen.line_to(x, y + 1.9 * side)
      }
    }

    pen.stroke()
  }
}

fn paint_cuff(pen: Pen, left: F64, middle: F64) {
  pen.fill_style = down(pen, middle - 38.0, middle + 38.0, ["#e2a947", "#c98a29", "#6f4510"])
  fill_rounded(pen, left, middle - 38.0, cuff_width, 76.0, 9.0)
  pen.stroke_style = "rgb(70 38 4 / 0.45)"
  pen.line_width = 2.2
  for rib in -4..=4 {
    y = middle + 7.6 * F64(rib)
    stroke_line(pen, Vector { x: left, y }, Vector { x: left + cuff_width - 3.0, y })
  }
}

// A loose fist, seen from the thumb's side.
fn paint_hand(pen: Pen, wrist: F64, middle: F64) {
  pen.fill_style = down(pen, middle - 36.0, middle + 38.0, ["#d9a27c", "#bd815c", "#86523a"])
  pen.stroke_style = "rgb(84 44 28 / 0.55)"
  pen.line_width = 1.4
  fill_rounded(pen, wrist - 8.0, middle - 26.0, 40.0, 54.0, 6.0)
  fill_rounded(pen, wrist + 6.0, middle - 33.0, 62.0, 68.0, 24.0)
  for finger, reach in [37.0, 40.0, 37.0, 30.0] {
    fill_rounded(pen, wrist + 42.0, middle - 30.0 + 16.0 * F64(finger), reach, 16.5, 8.2)
    pen.stroke()
  }

  pen.begin_path()
  pen.move_to(wrist + 14.0, middle - 27.0)
  pen.bezier_curve_to(
    wrist + 30.0,
    middle - 44.0,
    wrist + 56.0,
    middle - 40.0,
    wrist + 65.0,
    middle - 22.0,
  )
  pen.bezier_curve_to(
    wrist + 69.0,
    middle - 10.0,
    wrist + 56.0,
    middle - 6.0,
    wrist + 50.0,
    middle - 14.0,
  )
  pen.quadratic_curve_to(wrist + 42.0, middle - 22.0, wrist + 30.0, middle - 8.0)
  pen.fill()
  pen.stroke()
}
