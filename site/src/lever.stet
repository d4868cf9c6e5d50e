// The faucet's lever, which swings up to open it.
import ./layout { valve }
import ./vector { Vector }

pub const length = 80.0

// In radians, clockwise from pointing right.
const shut_angle = 0.9
const open_angle = -0.7

// A point along the lever, when the faucet is this many percent open.
pub fn point(opening: F64, distance: F64) -> Vector {
  angle = shut_angle + (open_angle - shut_angle) * opening / 100.0
  valve + Vector { x: angle.cos(), y: angle.sin() } * distance
}
