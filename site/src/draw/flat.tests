import ../rules/cut { Cut }
import ./camera { Camera }

const plate_size = vec2(360.0, 400.0)

fn blank_slice(cut: Cut) -> Slice { Slice { cut, edge: cut.plane().section(), ovals: [] } }

test "a camera that faces a slice sees it just as the plate does" (cut: Cut) {
  expect Camera.facing(cut).lens(plate_size).bearing
    == lens_for(blank_slice(cut), plate_size).bearing
}
