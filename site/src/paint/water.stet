// Paints threads and drops as glassy shapes, lit from the upper left.
import browser
import ../outline { Rib }
import ../stream { Stream }
import ../vector { Vector }
import ./brush { Pen }

// Water is brightest at its edge, so its outline is stroked several times, each narrower.
const rims: List<(F64, Literal)> = [
  (9.0, "rgb(96 190 226 / 0.2)"),
  (6.0, "rgb(110 200 234 / 0.25)"),
  (3.4, "rgb(150 220 244 / 0.4)"),
  (1.5, "rgb(226 247 255 / 0.9)"),
]

// A streak of light, which swells where the water's radius changes at about the rate `slope`. That
// makes it a fine line on a smooth thread, and a spot on a bead.
data Gleam { across: F64, line: F64, spot: F64, slope: F64, color: Literal }

const gleams: List<Gleam> = [
  Gleam { across: 0.25, line: 0.0, spot: 0.42, slope: -0.7, color: "rgb(170 232 252 / 0.4)" },
  Gleam { across: -0.4, line: 0.09, spot: 0.22, slope: 0.5, color: "rgb(255 255 255 / 0.92)" },
]

pub fn paint(pen: Pen, stream: Stream) {
  shapes = outlines(stream)
  pen.save()
  pen.begin_path()
  for ribs in shapes { trace_outline(pen, ribs) }
  pen.fill_style = "rgb(34 112 150 / 0.85)"
  pen.fill()
  pen.clip()
  for (width, color) in rims {
    pen.line_width = width
    pen.stroke_style = color
    pen.stroke()
  }

  pen.restore()
  for gleam in gleams {
    pen.begin_path()
    for ribs in shapes { trace_gleam(pen, ribs, gleam) }
    pen.fill_style = gleam.color
    pen.fill()
  }
}

// One of the many faint glimpses that the eye blurs together.
pub fn paint_glimpse(pen: Pen, stream: Stream) {
  pen.begin_path()
  for ribs in outlines(stream) { trace_outline(pen, ribs) }
  pen.fill_style = "rgb(150 214 240 / 0.13)"
  pen.fill()
}

// The comb draws positive charge into the water, which is shown as a plus sign on each large drop.
pub fn paint_charges(pen: Pen, stream: Stream) {
  pen.line_width = 1.8
  for drop in stream.drops {
    if drop.load.charge == 0 or not drop.is_large() { continue }
    pen.stroke_style = "rgb(255 214 120 / {min(F64(drop.load.charge) / 600.0, 1.0).to_fixed(2)})"
    for arm in [Vector { x: 3.6 }, Vector { y: 3.6 }] {
      brush.stroke_line(pen, drop.at - arm, drop.at + arm)
    }
  }
}

fn outlines(stream: Stream) -> List<List<Rib>> {
  stream.threads.map(outline.of_thread) + stream.drops.map(outline.of_drop)
}

fn trace_outline(pen: Pen, ribs: [Rib]) {
  brush.trace_loop(
    pen,
    ribs.map(rib => rib.point(-1.0)) + ribs.reversed().map(rib => rib.point(1.0)),
  )
}

fn trace_gleam(pen: Pen, ribs: [Rib], gleam: Gleam) {
  var left = List<Vector>(), right = List<Vector>()
  for index in 1..ribs.size - 1 {
    (above, below) = (ribs[index - 1], ribs[index + 1])
    slope = (below.reach.length() - above.reach.length()) / above.at.distance_to(below.at)
    width = max(gleam.line * swell(slope / 0.2), gleam.spot * swell((slope - gleam.slope) / 0.42))
    left.push(ribs[index].point(gleam.across - width))
    right.push(ribs[index].point(gleam.across + width))
  }

  brush.trace_loop(pen, left + right.reversed())
}

// Half of a circle, which is 1 when `miss` is 0, and nothing once it's beyond 1 either way.
fn swell(miss: F64) -> F64 { max(1.0 - miss * miss, 0.0).sqrt() }
