// A point or a direction in the plane.

pub data Vector { x: F32, y: F32 }

pub fn direction(degrees: F32) -> Vector {
  Vector { x: degrees.to_radians().cos(), y: degrees.to_radians().sin() }
}

pub fn Vector.plus(self, other: Vector) -> Vector { Vector { x: @x + other.x, y: @y + other.y } }
pub fn Vector.minus(self, other: Vector) -> Vector { Vector { x: @x - other.x, y: @y - other.y } }
pub fn Vector.times(self, factor: F32) -> Vector { Vector { x: @x * factor, y: @y * factor } }
pub fn Vector.dot(self, other: Vector) -> F32 { @x * other.x + @y * other.y }
pub fn Vector.cross(self, other: Vector) -> F32 { @x * other.y - @y * other.x }

// Turns it counterclockwise by the angle of `turn`, which is a unit vector.
pub fn Vector.rotated(self, turn: Vector) -> Vector {
  Vector { x: @x * turn.x - @y * turn.y, y: @x * turn.y + @y * turn.x }
}

// Undoes `rotated`.
pub fn Vector.unrotated(self, turn: Vector) -> Vector {
  Vector { x: turn.dot(self), y: turn.cross(self) }
}

test "a quarter turn takes east to north, and back" {
  north = Vector { x: 2.0, y: 0.0 }.rotated(direction(90.0))
  expect north.x.is_near(0.0, 1e-6) and north.y.is_near(2.0, 1e-6)
  east = north.unrotated(direction(90.0))
  expect east.x.is_near(2.0, 1e-6) and east.y.is_near(0.0, 1e-6)
}
