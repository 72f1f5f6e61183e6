// The coordinate space. It has three axes and is measured in milliseconds, so the distance between
// two positions is the round-trip time that's predicted between them.
import json { Json }
import sql { Row }

pub data Vector { x: F64, y: F64, z: F64 }
pub Vector is vector
pub Vector is Json
pub Vector is Row

pub const zero = Vector { x: 0.0, y: 0.0, z: 0.0 }

pub fn Vector.dot(self, other: Vector) -> F64 { @x * other.x + @y * other.y + @z * other.z }

pub fn Vector.length(self) -> F64 { @dot(self).sqrt() }

pub fn Vector.is_within(self, bound: F64) -> Bool {
  @x.abs() <= bound and @y.abs() <= bound and @z.abs() <= bound
}

// The triangle inequality, with room for rounding, for a long vector and a short one.
pub proof fn sum_is_no_longer(a: Vector, b: Vector) {
  require a.length() <= 2e11, b.length() <= 101.0

  claim (a + b).length() <= a.length() + b.length() + 0.001

  prove a.is_within(3e11) and b.is_within(1e3)
  prove a.dot(b) <= a.length() * b.length() * (1.0 + 2e-15) + 1e-12
  prove (a + b).length() <= (a.length() + b.length()) * (1.0 + 4e-15) + 1e-5
}

// How far the space goes from the origin, along each axis.
pub const reach = 100_000.0

pub type Position = Vector where it.is_within(reach), "must be within 100000 of 0 on each axis"

// Returns the position that's nearest to `point`. The edge of the space is a wall, so that any
// position that the service gives out can be sent back to it.
pub fn nearest_inside(point: Vector) -> Position {
  Vector {
    x: point.x.clamp(-reach, reach),
    y: point.y.clamp(-reach, reach),
    z: point.z.clamp(-reach, reach),
  }
}

expect Vector { x: 2.0, y: -3.0, z: 6.0 }.length() == 7.0
expect nearest_inside(Vector { x: 2e5, y: -2e5, z: 1.0 }) == Vector { x: 1e5, y: -1e5, z: 1.0 }
