import json { Json }

// A point or a direction, in cells. A point is measured from the center of the mold, and y runs
// down.
pub data Vector { x: F64 = 0.0, y: F64 = 0.0 }
pub Vector is vector
pub Vector is Json

// Angles are in radians, clockwise from straight up.
pub fn Vector.polar(angle: F64, length: F64) -> Vector {
  Vector { x: angle.sin() * length, y: -angle.cos() * length }
}

pub fn Vector.angle(self) -> F64 { @x.atan2(-@y) }
pub fn Vector.length(self) -> F64 { @dot(self).sqrt() }
pub fn Vector.dot(self, other: Vector) -> F64 { @x * other.x + @y * other.y }

// A vector of zero has no direction, and stays zero.
pub fn Vector.with_length(self, length: F64) -> Vector {
  if @length() == 0.0 { self } else { self * (length / @length()) }
}
