// Planes, and flat shapes in space. A shape is the list of its corners, in order.
import math { tau }
import ./cube { Face }
import ./space { Vector, half, origin, outward }

// The normal has a length of 1, and the plane is `offset` along it from the cube's middle.
pub data Plane { normal: Vector, offset: F64 }

pub fn Plane.of_face(face: Face) -> Plane { Plane { normal: outward(face), offset: half } }

pub fn Plane.flipped(self) -> Plane { Plane { normal: -@normal, offset: -@offset } }

// The same plane, with its normal on the side where the eye is.
pub fn Plane.facing(self, eye: Vector) -> Plane {
  if @height_of(eye) < 0.0 { @flipped() } else { self }
}

// How far a place is above the plane, where the normal points up.
pub fn Plane.height_of(self, place: Vector) -> F64 { place.dot(@normal) - @offset }

pub fn Plane.foot_of(self, place: Vector) -> Vector { place - @normal * @height_of(place) }

pub fn Plane.corners_on(self, shape: [Vector]) -> List<Vector> {
  shape.filter(corner => @height_of(corner).abs() < 0.01)
}

// The part of a shape that's on or below the plane.
pub fn Plane.trim(self, shape: [Vector]) -> List<Vector> {
  var kept = List<Vector>()
  for i, corner in shape {
    next = shape[(i + 1) % shape.size]
    (height, next_height) = (@height_of(corner), @height_of(next))
    if height <= 0.0 { kept.push(corner) }
    if height * next_height < 0.0 { kept.push(corner.mix(next, height / (height - next_height))) }
  }

  kept
}

// The part of a shape that's inside the cube.
pub fn trim_to_cube(take shape: List<Vector>) -> List<Vector> {
  for face in Face.all { shape = Plane.of_face(face).trim(shape) }
  shape
}

// The shape in which the plane meets the cube.
pub fn Plane.section(self) -> List<Vector> {
  trim_to_cube(ring(@normal * @offset, @normal, 4.0 * half, corners: 3))
}

// A circle, as a shape.
pub fn ring(middle: Vector, normal: Vector, radius: F64, corners: Size = 32) -> List<Vector> {
  across = normal.unit_perpendicular() else panic("a normal has a direction")
  up = normal.cross(across)
  List.filled_by(corners, i => {
    angle = tau * F64(i) / F64(corners)
    middle + (across * angle.cos() + up * angle.sin()) * radius
  })
}

pub fn middle_of(shape: [Vector]) -> Vector {
  var total = origin
  for corner in shape { total += corner }
  total / F64(shape.size)
}
