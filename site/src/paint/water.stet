// Paints threads and drops as glassy shapes, lit from the upper left.
import browser
import ../outline { Rib }
import ../stream { Stream }
import ../vector { Vector }
import ./brush { Pen }

// Water is brightest at its edge, so its outline is stroked several times, each narrower.
const rims: List<(F64, Literal)> = [
  (9.0, "rgb(96 190 226 / 0.2)"),
  (6.0, "rgb(110 200 234 / 0.25)"),
  (3.4, "rgb(150 220 244 / 0.4)"),
  (1.5, "rgb(226 247 255 / 0.9)"),
]

// A streak of light, which is widest where the water's radius changes at the rate `slope`. That
// makes it a fine line on a smooth thread, and a spot on a bead.
data Gleam { across: F64, width: F64, slope: F64, color: Literal }

const gleams: List<Gleam> = [
  Gleam { across: 0.3, width: 0.38, slope: -0.75, color: "rgb(170 232 252 / 0.6)" },
  Gleam { across: -0.42, width: 0.2, slope: 0.45, color: "#fff" },
]

pub fn paint(pen: Pen, stream: Stream) {
  shapes = stream.threads.map(outline.of_thread) + stream.drops.map(outline.of_drop)
  pen.save()
  pen.begin_path()
  for ribs in shapes { trace_outline(pen, ribs) }
  pen.fill_style = "rgb(34 112 150 / 0.85)"
  pen.fill()
  pen.clip()
  for (width, color) in rims {
    pen.line_width = width
    pen.stroke_style = color
    pen.stroke()
  }

  pen.restore()
  for gleam in gleams {
    pen.begin_path()
    for ribs in shapes { trace_gleam(pen, ribs, gleam) }
    pen.fill_style = gleam.color
    pen.fill()
  }
}

fn trace_outline(pen: Pen, ribs: [Rib]) {
  brush.trace_loop(
    pen,
    ribs.map(rib => rib.point(-1.0)) + ribs.reversed().map(rib => rib.point(1.0)),
  )
}

fn trace_gleam(pen: Pen, ribs: [Rib], gleam: Gleam) {
  var left = List<Vector>(), right = List<Vector>()
  for index in 1..ribs.size - 1 {
    (above, below) = (ribs[index - 1], ribs[index + 1])
    slope = (below.reach.length() - above.reach.length()) / above.at.distance_to(below.at)
    miss = (slope - gleam.slope) / 0.48
    width = gleam.width * (-miss * miss).exp()
    left.push(ribs[index].point(gleam.across - width))
    right.push(ribs[index].point(gleam.across + width))
  }

  brush.trace_loop(pen, left + right.reversed())
}
