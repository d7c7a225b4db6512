import ../../rules/cube { Face }
import ../../rules/cut { Cut }
import ../../rules/samples { blank_slice }
import ../../rules/space { half, vector }

test "a slice that only just clips a corner of the cube pins the hole that it goes through" {
  (cut, hole) = (Cut { turn: 8, tilt: 17, position: 69 }, Hole { face: :left, u: 698, v: 0 })
  expect cut.plane().height_of(place_of(hole.middle())).abs() < 10.0
  expect place_beside(blank_slice(cut), hole) is not none
}

// A hole that the knife goes through has a pin, and one that's far from it has none.
fn expect_right_pins(cut: Cut) {
  (slice, plane) = (blank_slice(cut), cut.plane())
  for face in Face.all {
    // The sine of the angle between the plane and the face.
    steepness = plane.normal.cross(outward(face)).length()
    for u in -700..=700 by 175 {
      for v in -700..=700 by 175 {
        hole = Hole { face, u, v }
        height = plane.height_of(place_of(hole.middle())).abs()
        if height < 100.0 * steepness { expect place_beside(slice, hole) is not none }
        if height > 201.0 * steepness { expect place_beside(slice, hole) is none }
      }
    }
  }
}

test "a slice pins the holes that it goes through" (cut: Cut) { expect_right_pins(cut) }

// These cuts are too rare to be drawn.
test "every slice that all but touches a corner pins the right holes" {
  corner = vector(half, half, half)
  for turn in -90..=90 {
    for tilt in -90..=90 {
      through_middle = Cut { turn, tilt }
      notches = through_middle.plane().height_of(corner) / through_middle.notch()
      cut = through_middle.slid_by(notches.round().to_int_clamped(-50, 50))
      if cut.plane().height_of(corner).abs() < 0.05 { expect_right_pins(cut) }
    }
  }
}
