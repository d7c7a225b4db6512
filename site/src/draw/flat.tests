import ../rules/cut { Cut }
import ./camera { Camera }

const plate_size = vec2(360.0, 400.0)

fn blank_slice(cut: Cut) -> Slice { Slice { cut, edge: cut.plane().section(), ovals: [] } }

test "a camera that faces a slice sees it just as the plate does" (cut: Cut) {
  expect Camera.facing(cut).lens(plate_size).bearing
    == lens_for(blank_slice(cut), plate_size).bearing
}

// A letter is about 7 pixels wide, and 11 high.
fn overlap(one: Name, other: Name) -> Bool {
  apart = (one.middle - other.middle).abs()
  apart.x < 3.5 * F64(one.face.name.size + other.face.name.size) and apart.y < 11.0
}

fn legible(all: [Name]) -> List<Face> {
  all.filter(name => all.count(other => overlap(name, other)) == 1).map(name => name.face)
}

test "a slice through two of the cube's edges has six legible names" {
  slice = blank_slice(Cut { tilt: 45 })
  expect legible(names(slice, lens_for(slice, plate_size))) == Face.all
}
