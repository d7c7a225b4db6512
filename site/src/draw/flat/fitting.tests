import ../../rules/cut { Cut }
import ../../rules/samples { blank_slice }
import ../camera { Camera }

pub const plate_size = vec2(360.0, 400.0)

test "a camera that faces a slice sees it just as the plate does" (cut: Cut) {
  expect Camera.facing(cut).lens(plate_size).bearing
    == lens_for(blank_slice(cut), plate_size).bearing
}
