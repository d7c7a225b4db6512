// Slices pass through each other, so no order of whole slices draws them correctly. This splits
// them where they cross, as a binary space partition does.
import ../rules/plane { Plane }
import ../rules/space { Vector }

// A part of something. Its shape is flat and convex, or is a line.
pub data Piece<T> { of: T, shape: List<Vector> }

pub fn back_to_front<T: Copy>(pieces: [Piece<T>], planes: [Plane], eye: Vector) -> List<Piece<T>> {
  first = planes.first() else return pieces
  plane = first.facing(eye)
  var behind = List<Piece<T>>(), within = List<Piece<T>>(), in_front = List<Piece<T>>()
  for piece in pieces {
    is_behind = piece.shape.any(corner => plane.height_of(corner) < -0.01)
    is_in_front = piece.shape.any(corner => plane.height_of(corner) > 0.01)
    if is_behind {
      behind.push(Piece { of: piece.of, shape: plane.trim(piece.shape) })
    }

    if is_in_front {
      in_front.push(Piece { of: piece.of, shape: plane.flipped().trim(piece.shape) })
    }

    if not is_behind and not is_in_front { within.push(piece) }
  }

  back_to_front(behind, planes[1..], eye) + within + back_to_front(in_front, planes[1..], eye)
}
