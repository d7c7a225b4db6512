import ../player
import ../rules/cut { Cut }
import ../rules/dairy
import ../rules/label { Label }
import ../rules/space { half, vector }
import ./camera { Camera }

const plate_size = vec2(360.0, 400.0)

fn blank_slice(cut: Cut) -> Slice { Slice { cut, edge: cut.plane().section(), ovals: [] } }

test "a camera that faces a slice sees it just as the plate does" (cut: Cut) {
  expect Camera.facing(cut).lens(plate_size).bearing
    == lens_for(blank_slice(cut), plate_size).bearing
}

// A letter is about 7 pixels wide, and 11 high.
fn overlap(one: Name, other: Name) -> Bool {
  apart = (one.middle - other.middle).abs()
  apart.x < 3.5 * F64(one.face.name.size + other.face.name.size) and apart.y < 11.0
}

fn legible(all: [Name]) -> List<Face> {
  all.filter(name => all.count(other => overlap(name, other)) == 1).map(name => name.face)
}

test "a slice through two of the cube's edges has six legible names" {
  slice = blank_slice(Cut { tilt: 45 })
  expect legible(names(slice, lens_for(slice, plate_size))) == Face.all
}

// Few drawn cuts go through the cube's edges, so each is also tried at a multiple of 45 degrees.
test "every name on the plate is legible" (cut: Cut) {
  for tried in [cut, Cut { turn: cut.turn / 31 * 45, tilt: cut.tilt / 31 * 45 }] {
    slice = blank_slice(tried)
    for size in [vec2(280.0, 176.0), plate_size, vec2(850.0, 700.0)] {
      all = names(slice, lens_for(slice, size))
      expect legible(all).size == all.size and all.size >= 2
      expect all.all(name => 0.0 < name.middle.x < size.x and 0.0 < name.middle.y < size.y)
    }
  }
}

test "a slice that only just clips a corner of the cube pins the hole that it goes through" {
  (cut, hole) = (Cut { turn: 8, tilt: 17, position: 69 }, Hole { face: :left, u: 698, v: 0 })
  expect cut.plane().height_of(place_of(hole.middle())).abs() < 10.0
  expect place_beside(blank_slice(cut), hole) is not none
}

// A hole that the knife goes through has a pin, and one that's far from it has none.
fn expect_right_pins(cut: Cut) {
  (slice, plane) = (blank_slice(cut), cut.plane())
  for face in Face.all {
    // The sine of the angle between the plane and the face.
    steepness = plane.normal.cross(outward(face)).length()
    for u in -700..=700 by 175 {
      for v in -700..=700 by 175 {
        hole = Hole { face, u, v }
        height = plane.height_of(place_of(hole.middle())).abs()
        if height < 100.0 * steepness { expect place_beside(slice, hole) is not none }
        if height > 201.0 * steepness { expect place_beside(slice, hole) is none }
      }
    }
  }
}

test "a slice pins the holes that it goes through" (cut: Cut) { expect_right_pins(cut) }

// These cuts are too rare to be drawn.
test "every slice that all but touches a corner pins the right holes" {
  corner = vector(half, half, half)
  for turn in -90..=90 {
    for tilt in -90..=90 {
      through_middle = Cut { turn, tilt }
      notches = through_middle.plane().height_of(corner) / through_middle.notch()
      cut = through_middle.slid_by(notches.round().to_int_clamped(-50, 50))
      if cut.plane().height_of(corner).abs() < 0.05 { expect_right_pins(cut) }
    }
  }
}

// The letters on a slice of Mild No. 7 that nothing covers once it has melted, and how many ovals
// it has.
fn clear_letters(cut: Cut, size: Spot) -> (Text, Size) {
  var round = Round(dairy.make(Label { ripeness: :mild, number: 7 }), 1)
  round.slice(cut)
  for worm in Worm.all { round.toggle_pair(worm, Int(worm) + 1) }
  round.melt()
  all = tags(round, lens_for(round.slices[0], size), Look { ..holes.at_rest, melt: 1.0 })
  var letters = ""
  for tag in all {
    :letter(worm, _) = tag.sign else continue
    covers =
      all.count(other => (other.disc.middle - tag.disc.middle).length() < other.disc.radius + 6.5)
    if covers == 1 { letters.add(worm.letter) }
  }

  (letters, round.slices[0].ovals.size)
}

test "the pins of B and E don't cover the letters of their ovals" {
  expect clear_letters(Cut { position: 32 }, plate_size) == ("BECD", 4)
}

test "nothing covers an oval's letter" (cut: Cut) {
  (letters, ovals) = clear_letters(cut, each(vec2(280.0, 176.0), vec2(850.0, 700.0)))
  expect letters.size == ovals
}

test "once wires are offered, each oval has its number in it or beside it" {
  (round, shown) = (player.the_round(), each(0..6))
  (ovals, lens) = (round.slices[shown].ovals, lens_for(round.slices[shown], plate_size))
  numbers = tags(round, lens, Look { ..holes.at_rest, shown }).filter(tag => tag.sign is :number(_))
  expect numbers.size == ovals.size
  for i, tag in numbers {
    expect tag.sign == :number(i + 1)
      and (tag.disc.middle - lens.project(ovals[i].middle)).length() < 24.0
  }
}
