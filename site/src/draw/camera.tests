import ../rules/space { vector }

fn seen_from(turn: F64, tilt: F64, place: Vector) -> Spot {
  Camera { turn, tilt }.lens(vec2(780.0, 390.0)).project(place).map(pixels => pixels.round())
}

test "right is right, up is up, and what's nearer is larger" {
  expect seen_from(0.0, 0.0, vector(1000.0, 500.0, 0.0)) == vec2(490.0, 135.0)
  expect seen_from(0.0, 0.0, vector(900.0, 0.0, 1000.0)) == vec2(490.0, 185.0)
}

test "the front is on the left when seen from the right, and at the bottom from above" {
  expect seen_from(90.0, 0.0, vector(0.0, 0.0, 1000.0)) == vec2(290.0, 185.0)
  expect seen_from(0.0, 90.0, vector(0.0, 0.0, 1000.0)) == vec2(390.0, 285.0)
}

test "the camera never goes over the top" {
  var camera = Camera {}
  camera.drag(100.0, 5000.0)
  expect camera == Camera { turn: -8.0, tilt: 90.0 }
}

expect Camera { turn: 350.0 }.toward(Camera { turn: 30.0 }, 0.5).turn == 370.0
