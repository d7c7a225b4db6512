import ../rules/cut { Cut }
import ../rules/plane { middle_of }
import ../rules/space { vector }

// The heights of the pieces, as they're drawn, of a level slice and an upright one that crosses it.
fn heights_seen_from(eye: Vector) -> List<F64> {
  planes = [Cut {}.plane(), Cut { tilt: 0 }.plane()]
  pieces = planes.map(plane => Piece { of: plane, shape: plane.section() })
  back_to_front(pieces, planes, eye).map(piece => middle_of(piece.shape).y.round())
}

expect heights_seen_from(vector(0.0, 5000.0, 5000.0)) == [-500.0, 0.0, 500.0]
expect heights_seen_from(vector(0.0, -5000.0, 5000.0)) == [500.0, 0.0, -500.0]
