// The faucet's lever, which swings up to open it.
import ./faucet { Percent }
import ./layout { valve }
import ./vector { Vector }

pub const length = 80.0

// In radians, clockwise from pointing right.
const shut_angle = 0.9
const open_angle = -0.7

// A point along the lever, when the faucet is this many percent open.
pub fn point(opening: F64, distance: F64) -> Vector {
  angle = shut_angle + (open_angle - shut_angle) * opening / 100.0
  valve + Vector { x: angle.cos(), y: angle.sin() } * distance
}

pub fn is_near(at: Vector) -> Bool {
  at.x > valve.x - 30.0 and at.distance_to(valve) < length + 36.0
}

// The opening at which the lever comes closest to pointing at a place, in steps of 5.
pub fn opening_toward(at: Vector) -> Percent {
  angle = (at.y - valve.y).atan2(at.x - valve.x)
  steps = 20.0 * (angle - shut_angle) / (open_angle - shut_angle)
  5 * steps.round().to_int_clamped(0, 20)
}

test "pointing at the lever's tip leaves it where it is" {
  opening = 5 * each(0..=20)
  expect opening_toward(point(F64(opening), length)) == opening
  expect is_near(point(F64(opening), length))
}
