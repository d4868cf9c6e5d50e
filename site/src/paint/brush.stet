// Small helpers for painting on a canvas.
import browser
import math { tau }
import ../layout { Area }
import ../vector { Vector }

pub type Pen = CanvasRenderingContext2D

// The colors are spread evenly from one point to the other.
pub fn blend(pen: Pen, from: Vector, to: Vector, colors: [Str]) -> CanvasGradient {
  spread(pen.create_linear_gradient(from.x, from.y, to.x, to.y), colors)
}

pub fn across(pen: Pen, left: F64, right: F64, colors: [Str]) -> CanvasGradient {
  blend(pen, Vector { x: left }, Vector { x: right }, colors)
}

pub fn down(pen: Pen, top: F64, bottom: F64, colors: [Str]) -> CanvasGradient {
  blend(pen, Vector { y: top }, Vector { y: bottom }, colors)
}

pub fn halo(pen: Pen, at: Vector, radius: F64, colors: [Str]) -> CanvasGradient {
  spread(pen.create_radial_gradient(at.x, at.y, 0, at.x, at.y, radius), colors)
}

fn spread(gradient: CanvasGradient, colors: [Str]) -> CanvasGradient {
  for index, color in colors {
    gradient.add_color_stop(F64(index) / F64(colors.size - 1), color)
  }

  gradient
}

pub fn fill_area(pen: Pen, area: Area) {
  pen.fill_rect(area.left, area.top, area.right - area.left, area.bottom - area.top)
}

pub fn fill_rounded(pen: Pen, x: F64, y: F64, width: F64, height: F64, radius: F64) {
  pen.begin_path()
  pen.round_rect(x, y, width, height, radius)
  pen.fill()
}

pub fn trace_circle(pen: Pen, at: Vector, radius: F64) {
  pen.begin_path()
  pen.arc(at.x, at.y, radius, 0, tau)
}

pub fn fill_circle(pen: Pen, at: Vector, radius: F64) {
  trace_circle(pen, at, radius)
  pen.fill()
}

// Adds a closed shape to the path, with the corners at these points rounded off.
pub fn trace_loop(pen: Pen, points: [Vector]) {
  (some(first), some(last)) = (points.first(), points.last()) else return
  pen.move_to((first.x + last.x) / 2.0, (first.y + last.y) / 2.0)
  for index, corner in points {
    end = corner.toward(points[(index + 1) % points.size], 0.5)
    pen.quadratic_curve_to(corner.x, corner.y, end.x, end.y)
  }

  pen.close_path()
}

pub fn stroke_line(pen: Pen, from: Vector, to: Vector) {
  pen.begin_path()
  pen.move_to(from.x, from.y)
  pen.line_to(to.x, to.y)
  pen.stroke()
}

// A number from 0 to 1 that looks random, and is always the same for the same seed.
pub fn scatter(seed: Int) -> F64 { ((F64(seed) * 12.9898).sin() * 43758.5453).floor_mod(1.0) }
