// A place, a velocity or a force in the scene, with y pointing down.
pub data Vector { x: F64 = 0.0, y: F64 = 0.0 }
pub Vector is vector

pub fn Vector.length(self) -> F64 { (@x * @x + @y * @y).sqrt() }

pub fn Vector.distance_to(self, other: Vector) -> F64 { (other - self).length() }

pub fn Vector.dot(self, other: Vector) -> F64 { @x * other.x + @y * other.y }

// The same direction with a length of 1. A vector of zero has no direction, and stays zero.
pub fn Vector.direction(self) -> Vector {
  if @length() == 0.0 { self } else { self / @length() }
}

// The same direction, shortened if it's longer than `limit`.
pub fn Vector.limited_to(self, limit: F64) -> Vector {
  length = @length()
  if length > limit { self * (limit / length) } else { self }
}

// The point that's `share` of the way from here to `other`.
pub fn Vector.toward(self, other: Vector, share: F64) -> Vector { self + (other - self) * share }

expect Vector { x: 30.0, y: 40.0 }.limited_to(25.0) == Vector { x: 15.0, y: 20.0 }
expect Vector {}.limited_to(0.0) == Vector {}
