// Where the player looks from, and where that puts things on a canvas.
import vectors { vec2 }
import ../rules/bearing { Bearing }
import ../rules/cube { Face }
import ../rules/cut { Cut }
import ../rules/outline { Spot }
import ../rules/plane { Plane }
import ../rules/space { Vector }

const degrees_per_pixel = 0.4

// The eye is far enough away that perspective hardly changes an oval's shape.
const eye_distance = 10_000.0

// This much of the world fits across the shorter side of the stage.
const field_of_view = 3900.0

// The cube is drawn this far above the middle of the stage, to leave room for its board.
const lift = 100.0

// The angles are in degrees, as for a Bearing.
pub data Camera { turn: F64 = 32.0, tilt: F64 = 24.0, zoom: F64 = 1.0 }

pub fn Camera.facing(cut: Cut) -> Camera {
  Camera { turn: cut.effective_turn(), tilt: F64(cut.tilt) }
}

pub fn Camera.drag(edit self, across: F64, down: F64) {
  @turn -= across * degrees_per_pixel
  @tilt = (@tilt + down * degrees_per_pixel).clamp(-90.0, 90.0)
}

pub fn Camera.zoom_by(edit self, factor: F64) { @zoom = (@zoom * factor).clamp(0.7, 1.8) }

// Part of the way to another camera, by the shorter way round.
pub fn Camera.toward(self, goal: Camera, share: F64) -> Camera {
  Camera {
    turn: @turn + ((goal.turn - @turn + 180.0).floor_mod(360.0) - 180.0) * share,
    tilt: @tilt + (goal.tilt - @tilt) * share,
    zoom: @zoom + (goal.zoom - @zoom) * share,
  }
}

pub fn Camera.lens(self, size: Spot) -> Lens {
  // The stage has no size until it's measured, and `place_at` divides by the scale.
  scale = @zoom * max(min(size.x, size.y), 1.0) / field_of_view
  Lens { bearing: Bearing.of(@turn, @tilt), middle: size / 2.0 - vec2(0.0, lift * scale), scale }
}

// The cube's middle is drawn at `middle`, and a unit there is `scale` pixels long.
pub data Lens { bearing: Bearing, middle: Spot, scale: F64 }

pub fn Lens.eye(self) -> Vector { @bearing.toward * eye_distance }

pub fn Lens.is_above(self, plane: Plane) -> Bool { plane.height_of(@eye()) > 0.0 }

pub fn Lens.sees(self, face: Face) -> Bool { @is_above(Plane.of_face(face)) }

pub fn Lens.nearness(self, place: Vector) -> F64 { place.dot(@bearing.toward) }

pub fn Lens.scale_at(self, place: Vector) -> F64 {
  @scale * eye_distance / (eye_distance - @nearness(place))
}

pub fn Lens.direction_of(self, direction: Vector) -> Spot {
  vec2(direction.dot(@bearing.right), -direction.dot(@bearing.up))
}

pub fn Lens.project(self, place: Vector) -> Spot {
  @middle + @direction_of(place) * @scale_at(place)
}

// The place that's drawn at a spot, and is as near to the eye as another.
pub fn Lens.place_at(self, spot: Spot, beside: Vector) -> Vector {
  shift = (spot - @project(beside)) / @scale_at(beside)
  beside + @bearing.right * shift.x - @bearing.up * shift.y
}
