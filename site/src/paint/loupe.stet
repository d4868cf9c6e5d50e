// Paints the magnifying glass, and the ring round what it's looking at.
import browser
import ../loupe { Loupe, center, power, radius }
import ../stream { Stream }
import ../vector { Vector }
import ./brush { Pen, blend, fill_circle, halo, stroke_line, trace_circle }
import ./water

pub fn paint(pen: Pen, lens: Loupe, seen: Stream) {
  paint_ring(pen, lens.focus)
  pen.save()
  pen.fill_style = halo(pen, center, radius, ["#10303b", "#0b222b", "#051318"])
  fill_circle(pen, center, radius)
  pen.clip()
  for neck in loupe.necks(seen) { paint_pointers(pen, lens.enlarged(neck)) }
  corner = lens.enlarged(Vector {})
  pen.translate(corner.x, corner.y)
  pen.scale(power, power)
  water.paint(pen, seen)
  pen.restore()
  paint_frame(pen)
}

fn paint_ring(pen: Pen, focus: Vector) {
  pen.stroke_style = "rgb(233 181 90 / 0.28)"
  pen.line_width = 1.2
  trace_circle(pen, focus, radius / power)
  pen.stroke()
  stroke_line(pen, focus + (center - focus).limited_to(radius / power), center)
}

fn paint_pointers(pen: Pen, neck: Vector) {
  pen.fill_style = "#ffd98a"
  for side in [-1.0, 1.0] {
    pen.begin_path()
    pen.move_to(neck.x + 20.0 * side, neck.y)
    pen.line_to(neck.x + 31.0 * side, neck.y - 5.0)
    pen.line_to(neck.x + 31.0 * side, neck.y + 5.0)
    pen.fill()
  }
}

fn paint_frame(pen: Pen) {
  corner = Vector { x: radius, y: radius } * 0.7
  pen.stroke_style = blend(pen, center - corner, center + corner, ["#fbe7b0", "#b98736", "#5d3e14"])
  pen.line_width = 6
  trace_circle(pen, center, radius)
  pen.stroke()
}
