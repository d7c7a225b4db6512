// The claims about tunnels are written with these functions, so a slip here would change them too.
import ./space { outward, place_of }

test "distances and alignments agree with the vector library's" (
  a: Point,
  b: Point,
  c: Point,
  d: Point,
) {
  (one, other) = (place_of(b) - place_of(a), place_of(d) - place_of(c))
  expect F64(distance_squared(a, b)) == one.length_squared()
  expect F64(alignment(a, b, c, d)) == one.dot(other)
}

test "a point's depth is how far it is from the nearest face" (point: Point) {
  gaps = Face.all.map(face => 1000.0 - place_of(point).dot(outward(face)))
  expect gaps.min() == F64(point.depth())
}

test "a hole is on its own face, and goes straight in" (hole: Hole, depth: Depth) {
  middle = place_of(hole.middle())
  expect middle.dot(outward(hole.face)) == 1000.0
  expect place_of(hole.point_at(depth)) == middle - outward(hole.face) * F64(depth)
}
