// A place, a velocity or a force. In the field, x is to the flyer's right, y is up and z is
// downwind. The units are meters, seconds and newtons.
pub data Vector { x: F64 = 0.0, y: F64 = 0.0, z: F64 = 0.0 }
pub Vector is vector

pub fn Vector.dot(self, other: Vector) -> F64 { @x * other.x + @y * other.y + @z * other.z }

pub fn Vector.cross(self, other: Vector) -> Vector {
  Vector {
    x: @y * other.z - @z * other.y,
    y: @z * other.x - @x * other.z,
    z: @x * other.y - @y * other.x,
  }
}

pub fn Vector.length(self) -> F64 { @dot(self).sqrt() }

// A vector of zero has no direction, and stays zero.
pub fn Vector.direction(self) -> Vector {
  length = @length()
  if length > 1e-9 { self / length } else { Vector {} }
}

// What's left once the part along `axis` is taken out. The axis has a length of one.
pub fn Vector.flattened(self, axis: Vector) -> Vector { self - axis * @dot(axis) }

expect Vector { x: 1.0 }.cross(Vector { y: 1.0 }) == Vector { z: 1.0 }
expect Vector { x: 3.0, z: 4.0 }.direction() == Vector { x: 0.6, z: 0.8 }
expect Vector {}.direction() == Vector {}
expect Vector { x: 2.0, y: 5.0 }.flattened(Vector { y: 1.0 }) == Vector { x: 2.0 }
