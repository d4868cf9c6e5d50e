// Paints the parts of the kitchen that never move: the tiled wall, the sink and the towel.
import browser
import ../layout { Area }
import ../vector { Vector }
import ./brush {
  Pen, across, down, fill_area, fill_circle, fill_rounded, halo, scatter, stroke_line,
}

const tile_width = 150.0
const tile_height = 75.0
const counter_level = 800.0
const sink_left = 190.0
const sink_width = 570.0

pub fn paint(pen: Pen, visible: Area) {
  paint_tiles(pen, visible)
  paint_lamplight(pen, visible)
  paint_basin(pen, visible)
  paint_sink_edge(pen, visible)
  paint_towel(pen)
}

fn paint_tiles(pen: Pen, visible: Area) {
  pen.fill_style = "#0a2025"
  fill_area(pen, visible)
  rows = ((counter_level - visible.top) / tile_height).ceil().to_int_clamped(0, 200)
  first = (visible.left / tile_width).floor().to_int_clamped(-200, 0) - 1
  last = (visible.right / tile_width).ceil().to_int_clamped(0, 200)
  for row in 1..=rows {
    for column in first..=last {
      x = (F64(column) + F64(row % 2) / 2.0) * tile_width + 12.0
      paint_tile(pen, x, counter_level - F64(row) * tile_height, scatter(row * 97 + column))
    }
  }
}

fn paint_tile(pen: Pen, x: F64, y: F64, glaze: F64) {
  (hue, light) = (184.0 + 7.0 * glaze, 15.0 + 2.5 * glaze)
  shades = ["hsl({hue} 46% {light + 1.5}%)", "hsl({hue} 50% {light - 1.0}%)"]
  pen.fill_style = down(pen, y, y + tile_height, [shades[0], shades[1]])
  fill_rounded(pen, x + 1.5, y + 1.5, tile_width - 3.0, tile_height - 3.0, 5.0)
  pen.fill_style = "rgb(255 255 255 / 0.045)"
  fill_rounded(pen, x + 6.0, y + 4.0, tile_width - 12.0, 2.0, 1.0)
}

fn paint_lamplight(pen: Pen, visible: Area) {
  lamp = Vector { x: 380.0, y: 260.0 }
  pen.fill_style = halo(pen, lamp, 480.0, ["rgb(255 226 170 / 0.1)", "rgb(255 226 170 / 0)"])
  fill_area(pen, visible)
  pen.fill_style =
    halo(pen, lamp, 900.0, ["rgb(2 9 12 / 0)", "rgb(2 9 12 / 0.2)", "rgb(2 9 12 / 0.72)"])
  fill_area(pen, visible)
}

fn paint_basin(pen: Pen, visible: Area) {
  pen.fill_style = down(pen, counter_level, counter_level + 50.0, ["#2c1d12", "#5a3c22"])
  fill_area(pen, Area { ..visible, top: counter_level })
  pen.fill_style = "#9fb0b0"
  fill_rounded(pen, sink_left, counter_level + 4.0, sink_width, 120.0, 34.0)
  pen.fill_style = down(pen, counter_level + 10.0, counter_level + 56.0, ["#4a6066", "#16262b"])
  fill_rounded(pen, sink_left + 13.0, counter_level + 11.0, sink_width - 26.0, 120.0, 26.0)
}

fn paint_sink_edge(pen: Pen, visible: Area) {
  top = layout.sink_edge
  pen.fill_style = down(pen, top, layout.height, ["#452d19", "#24170d"])
  fill_area(pen, Area { ..visible, top })
  pen.fill_style = "#7a5532"
  fill_area(pen, Area { ..visible, top, bottom: top + 2.0 })
  pen.fill_style = down(pen, top, layout.height, ["#dfe6e1", "#9fb0b0", "#849698", "#6b7d80"])
  fill_rounded(pen, sink_left - 2.0, top - 1.0, sink_width + 4.0, 80.0, 12.0)
}

fn paint_towel(pen: Pen) {
  Area { left, top, right, bottom } = layout.towel
  pen.stroke_style = down(pen, top + 2.0, top + 12.0, ["#f6dc9c", "#8a5f22"])
  pen.line_width = 9
  stroke_line(
    pen,
    Vector { x: left - 18.0, y: top + 7.0 },
    Vector { x: right + 18.0, y: top + 7.0 },
  )
  pen.fill_style = "#c9994a"
  for x in [left - 20.0, right + 20.0] { fill_circle(pen, Vector { x, y: top + 7.0 }, 9.0) }

  pen.fill_style = "rgb(0 0 0 / 0.25)"
  fill_rounded(pen, left + 9.0, top + 14.0, right - left + 4.0, bottom - top + 12.0, 8.0)
  pen.fill_style = "#9d9684"
  fill_rounded(pen, left + 5.0, top + 4.0, right - left - 2.0, bottom - top + 12.0, 4.0)
  pen.fill_style = "#e9e1cc"
  fill_rounded(pen, left, top, right - left, bottom - top, 6.0)
  paint_towel_pattern(pen, layout.towel)
}

fn paint_towel_pattern(pen: Pen, towel: Area) {
  pen.fill_style = "rgb(178 62 50 / 0.8)"
  for (up, depth) in [(58.0, 3.0), (49.0, 13.0), (30.0, 3.0)] {
    fill_area(pen, Area { ..towel, top: towel.bottom - up, bottom: towel.bottom - up + depth })
  }

  pen.fill_style = "rgb(90 70 40 / 0.07)"
  for line in 1..46 {
    pen.fill_rect(towel.left, towel.top + 5.0 * F64(line), towel.right - towel.left, 1.5)
  }

  (lit, shaded) = ("rgb(30 30 20 / 0)", "rgb(30 30 20 / 0.22)")
  pen.fill_style = across(pen, towel.left, towel.right, [
    shaded,
    lit,
    lit,
    shaded,
    lit,
    lit,
    lit,
    shaded,
    lit,
    shaded,
  ])
  fill_rounded(pen, towel.left, towel.top, towel.right - towel.left, towel.bottom - towel.top, 6.0)
}
