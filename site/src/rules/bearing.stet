import ./space { Vector, vector }

// Three directions at right angles, as someone sees them who is looking at the cube's middle.
pub data Bearing { right: Vector, up: Vector, toward: Vector }

// They've walked `turn` degrees to the right from the front, and climbed `tilt` degrees.
pub fn Bearing.of(turn: F64, tilt: F64) -> Bearing {
  (around, above) = (turn.to_radians(), tilt.to_radians())
  toward = vector(around.sin() * above.cos(), above.sin(), around.cos() * above.cos())
  right = vector(around.cos(), 0.0, -around.sin())
  Bearing { right, up: toward.cross(right), toward }
}
