// Paints the brass faucet and its lever.
import browser
import math { pi }
import ../faucet { Faucet }
import ../layout { lip, valve }
import ../lever
import ../vector { Vector }
import ./brush { Pen, across, blend, fill_circle, fill_rounded, stroke_line }

const bend_radius = 48.0

// The pipe is stroked in layers, each narrower, lighter and further toward the light.
const pipe_layers: List<(F64, Literal)> = [
  (29.0, "#5d3e14"),
  (24.0, "#96692a"),
  (17.0, "#c8963f"),
  (10.0, "#e8c06c"),
  (3.5, "#fff1c4"),
]

pub fn paint(pen: Pen, tap: Faucet) {
  paint_dial(pen, tap)
  paint_boss(pen, 36.0)
  paint_pipe(pen)
  paint_lever(pen, tap)
  paint_boss(pen, 21.0)
  pen.fill_style = "#f3efe4"
  fill_circle(pen, valve, 11.0)
  pen.fill_style = "#3d84b5"
  fill_circle(pen, valve, 4.5)
}

fn paint_pipe(pen: Pen) {
  pen.line_cap = :butt
  for layer, (width, color) in pipe_layers {
    shift = -1.3 * F64(layer)
    pen.begin_path()
    pen.move_to(valve.x, valve.y + shift)
    pen.arc(
      lip.x + bend_radius + shift,
      valve.y + bend_radius + shift,
      bend_radius,
      1.5 * pi,
      pi,
      true,
    )
    pen.line_to(lip.x + shift, lip.y - 10.0)
    pen.line_width = width
    pen.stroke_style = color
    pen.stroke()
  }

  pen.line_cap = :round
  brass = ["#7a5520", "#fbe7b0", "#d4a44c", "#96692a", "#553812"]
  pen.fill_style = across(pen, lip.x - 18.0, lip.x + 18.0, brass)
  fill_rounded(pen, lip.x - 18.0, lip.y - 19.0, 36.0, 16.0, 3.0)
  fill_rounded(pen, lip.x - 13.0, lip.y - 4.0, 26.0, 6.0, 2.0)
}

fn paint_boss(pen: Pen, radius: F64) {
  corner = Vector { x: radius, y: radius } * 0.7
  pen.fill_style = blend(pen, valve - corner, valve + corner, ["#fbe7b0", "#c8963f", "#5d3e14"])
  fill_circle(pen, valve, radius)
  pen.fill_style = blend(pen, valve + corner, valve - corner, ["#d9ae58", "#7a5520"])
  fill_circle(pen, valve, radius * 0.8)
}

// A row of marks on the wall, which light up as far as the faucet is open.
fn paint_dial(pen: Pen, tap: Faucet) {
  for mark in 0..=10 {
    is_lit = tap.opening > 0 and mark * 10 <= tap.opening
    pen.fill_style = if is_lit { "#9bdcf4" } else { "rgb(255 255 255 / 0.2)" }
    fill_circle(pen, lever.point(F64(mark * 10), lever.length + 19.0), 1.6 + 0.2 * F64(mark))
  }
}

fn paint_lever(pen: Pen, tap: Faucet) {
  (grip, end) = (lever.point(F64(tap.opening), 46.0), lever.point(F64(tap.opening), lever.length))
  light = Vector { x: -1.0, y: -2.0 }
  for (from, width, color, shift) in [
    (valve, 11.0, "#c8963f", 0.0),
    (grip, 19.0, "#b9b2a0", 0.0),
    (grip, 14.0, "#f3efe4", 1.0),
  ] {
    pen.line_width = width
    pen.stroke_style = color
    stroke_line(pen, from + light * shift, end + light * shift)
  }
}
