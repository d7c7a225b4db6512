// Directions and places that needn't be whole numbers.
import vectors
import ./cube { Face, Point, half_side }

pub type Vector = vectors.Vec3<F64>

pub const origin = vector(0.0, 0.0, 0.0)
pub const half = F64(half_side)

pub fn vector(x: F64, y: F64, z: F64) -> Vector { vectors.vec3(x, y, z) }

pub fn place_of(point: Point) -> Vector { vector(F64(point.x), F64(point.y), F64(point.z)) }

// The point of the cube that's nearest to a place.
pub fn nearest_point(place: Vector) -> Point {
  Point { x: coordinate(place.x), y: coordinate(place.y), z: coordinate(place.z) }
}

fn coordinate(value: F64) -> cube.Coordinate { value.round().to_int_clamped(-half_side, half_side) }

pub fn distance(a: Vector, b: Vector) -> F64 { (a - b).length() }

pub table outward(face: Face) -> Vector {
  :top    => vector(0.0, 1.0, 0.0)
  :bottom => vector(0.0, -1.0, 0.0)
  :front  => vector(0.0, 0.0, 1.0)
  :back   => vector(0.0, 0.0, -1.0)
  :right  => vector(1.0, 0.0, 0.0)
  :left   => vector(-1.0, 0.0, 0.0)
}
