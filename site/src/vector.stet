// A position or a direction in the plane, with y pointing down.
pub data Vector { x: F64 = 0.0, y: F64 = 0.0 }
pub Vector is vector

pub fn Vector.new(x: F64, y: F64) -> Vector { Vector { x, y } }

// An angle of 0 is straight up, and larger ones turn clockwise.
pub fn Vector.at_angle(radians: F64) -> Vector { Vector(radians.sin(), -radians.cos()) }

pub fn Vector.dot(self, other: Vector) -> F64 { @x * other.x + @y * other.y }
pub fn Vector.length(self) -> F64 { @dot(self).sqrt() }

pub fn Vector.distance_to(self, other: Vector) -> F64 {
  across = other.x - @x
  down = other.y - @y
  (across * across + down * down).sqrt()
}

// A vector of zero has no direction, so it's taken to point up.
pub fn Vector.direction(self) -> Vector {
  if @length() == 0.0 { Vector(0.0, -1.0) } else { self / @length() }
}

pub fn Vector.toward(self, goal: Vector, share: F64) -> Vector { self + (goal - self) * share }
