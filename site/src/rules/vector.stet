// A position or a velocity in the street, in units that are about a pixel on a laptop's screen. x
// runs along the street, y points down, and z points from the houses to the viewer.
pub data Vector { x: F64 = 0.0, y: F64 = 0.0, z: F64 = 0.0 }
pub Vector is vector

pub fn Vector.dot(self, other: Vector) -> F64 { @x * other.x + @y * other.y + @z * other.z }
pub fn Vector.length(self) -> F64 { @dot(self).sqrt() }
pub fn Vector.distance_to(self, other: Vector) -> F64 { (other - self).length() }

pub fn Vector.limited_to(self, most: F64) -> Vector {
  length = @length()
  if length > most { self * (most / length) } else { self }
}

pub fn middle_of(points: [Vector]) -> Vector {
  var total = Vector {}
  for point in points { total += point }
  total / F64(points.size)
}
