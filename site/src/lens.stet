// How the scene is fitted to a canvas of any shape.
import ./layout { Area }
import ./vector { Vector }

// `origin` is where the scene's top left corner is on the canvas.
pub data Lens { scale: F64, origin: Vector, size: Vector }

// The whole scene always shows. It's centered, and stands on the canvas's bottom edge.
pub fn fit(width: F64, height: F64) -> Lens {
  scale = max(min(width / layout.width, height / layout.height), 0.01)
  origin = Vector { x: (width - layout.width * scale) / 2.0, y: height - layout.height * scale }
  Lens { scale, origin, size: Vector { x: width, y: height } }
}

pub fn Lens.to_scene(self, on_canvas: Vector) -> Vector { (on_canvas - @origin) / @scale }

// This reaches beyond the scene if the canvas is wider or taller than it.
pub fn Lens.visible(self) -> Area {
  // The comb is kept within this, so it's never less than the scene, even for a canvas of no size.
  claim not (result.left > 0.0 or result.right < layout.width)
  claim not (result.top > 0.0 or result.bottom < layout.height)

  (corner, opposite) = (@to_scene(Vector {}), @to_scene(@size))
  Area {
    left: min(corner.x, 0.0),
    top: min(corner.y, 0.0),
    right: max(opposite.x, layout.width),
    bottom: max(opposite.y, layout.height),
  }
}

expect fit(980.0, 900.0).visible() == Area { left: -100.0, top: 0.0, right: 880.0, bottom: 900.0 }
expect fit(390.0, 500.0).visible() == Area { left: 0.0, top: -100.0, right: 780.0, bottom: 900.0 }
