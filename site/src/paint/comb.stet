// Paints the comb, with the glow of its charge or the beads of water on it.
import browser
import ../comb { Comb, full_charge, half_height, half_length, soaked }
import ../vector { Vector }
import ./brush { Pen, down, fill_circle, fill_rounded, halo, scatter, stroke_line }

const spine_depth = 14.0
const most_marks = 9
const most_beads = 11

pub fn paint(pen: Pen, held: Comb) {
  pen.save()
  pen.translate(held.at.x, held.at.y)
  paint_glow(pen, F64(held.charge) / F64(full_charge))
  paint_body(pen)
  paint_charge_marks(pen, held)
  paint_beads(pen, held)
  pen.restore()
}

fn paint_glow(pen: Pen, strength: F64) {
  pen.save()
  pen.scale(1.0, 0.62)
  pen.global_alpha = strength
  shades = [
    "rgb(196 150 255 / 0.6)",
    "rgb(176 130 255 / 0.3)",
    "rgb(160 120 255 / 0.08)",
    "rgb(160 120 255 / 0)",
  ]
  pen.fill_style = halo(pen, Vector {}, 175.0, shades)
  fill_circle(pen, Vector {}, 175.0)
  pen.restore()
}

fn paint_body(pen: Pen) {
  pen.fill_style =
    down(pen, -half_height, half_height, ["#ff8d72", "#e8503c", "#c8372b", "#e2553f"])
  for tooth in 0..11 { paint_tooth(pen, -70.5 + 6.6 * F64(tooth), 3.4) }
  for tooth in 0..16 { paint_tooth(pen, 1.0 + 4.5 * F64(tooth), 2.2) }
  for x in [-half_length, half_length - 7.0] { paint_tooth(pen, x, 7.0) }
  fill_rounded(pen, -half_length, -half_height, 2.0 * half_length, spine_depth, 7.0)
  pen.fill_style = "rgb(255 255 255 / 0.4)"
  fill_rounded(pen, 8.0 - half_length, 1.5 - half_height, 2.0 * half_length - 16.0, 1.6, 0.8)
}

fn paint_tooth(pen: Pen, x: F64, width: F64) {
  fill_rounded(pen, x, 3.0 - half_height, width, 2.0 * half_height - 3.0, width / 2.0)
}

// Wool leaves a comb negative, so its charge is shown as minus signs along the spine.
fn paint_charge_marks(pen: Pen, held: Comb) {
  pen.stroke_style = "#fff"
  pen.line_width = 2.2
  marks = (held.charge * most_marks + full_charge / 2) / full_charge
  for mark in 0..marks {
    at = Vector { x: 16.0 * (F64(mark) - F64(marks - 1) / 2.0), y: 8.0 - half_height }
    stroke_line(pen, at - Vector { x: 3.5 }, at + Vector { x: 3.5 })
  }
}

fn paint_beads(pen: Pen, held: Comb) {
  for bead in 0..(held.wetness * most_beads).ceil_div(soaked) {
    radius = 3.2 + 3.0 * scatter(bead + 40)
    across = F64(bead * 4 % most_beads) / F64(most_beads - 1)
    at = Vector {
      x: 72.0 - 144.0 * across,
      y: if bead % 2 == 0 { half_height - 1.0 } else { -9.0 },
    }

    pen.fill_style =
      halo(pen, at, radius, ["rgb(70 160 200 / 0.85)", "rgb(90 180 215 / 0.9)", "#d5f2fc"])
    fill_circle(pen, at, radius)
    pen.fill_style = "#fff"
    fill_circle(pen, at - radius * 0.35, radius * 0.22)
  }
}
