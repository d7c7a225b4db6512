import ../../rules/cut { Cut }
import ../../rules/samples { blank_slice }
import ./fitting { lens_for, plate_size }

// A letter is about 7 pixels wide, and 11 high.
fn overlap(one: Name, other: Name) -> Bool {
  apart = (one.middle - other.middle).abs()
  apart.x < 3.5 * F64(one.face.name.size + other.face.name.size) and apart.y < 11.0
}

fn legible(all: [Name]) -> List<Face> {
  all.filter(name => all.count(other => overlap(name, other)) == 1).map(name => name.face)
}

test "a slice through two of the cube's edges has six legible names" {
  slice = blank_slice(Cut { tilt: 45 })
  expect legible(names(slice, lens_for(slice, plate_size))) == Face.all
}

// Few drawn cuts go through the cube's edges, so each is also tried at a multiple of 45 degrees.
test "every name on the plate is legible" (cut: Cut) {
  for tried in [cut, Cut { turn: cut.turn / 31 * 45, tilt: cut.tilt / 31 * 45 }] {
    slice = blank_slice(tried)
    for size in [vec2(280.0, 176.0), plate_size, vec2(850.0, 700.0)] {
      all = names(slice, lens_for(slice, size))
      expect legible(all).size == all.size and all.size >= 2
      expect all.all(name => 0.0 < name.middle.x < size.x and 0.0 < name.middle.y < size.y)
    }
  }
}
