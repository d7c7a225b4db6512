// The cutting plane, and the grip that slides it.
import vectors { vec2 }
import ../rules/cube { Face }
import ../rules/cut { Cut }
import ../rules/outline { Spot }
import ../rules/plane { Plane }
import ../rules/space { Vector }
import ./camera { Lens }
import ./colors
import ./painter { Painter }

pub const grip_radius = 16.0
const grip_length = 260.0

// The direction in the plane that's square to the line of sight, and toward the right.
fn sideways(cut: Cut, lens: Lens) -> Vector {
  side = cut.plane().normal.cross(lens.bearing.toward)
  if side.length() < 0.01 { return lens.bearing.right }
  side.normalize_or_zero() * 1.0.copysign(side.dot(lens.bearing.right))
}

// The grip sticks out of the cube, from the corner of the cut that's furthest to the side.
fn stem(cut: Cut, lens: Lens) -> [Vector; 2] {
  side = sideways(cut, lens)
  corner = cut.plane().section().max_by(it => it.dot(side)) else panic("no cut misses the cube")
  [corner, corner + side * grip_length]
}

pub fn grip(cut: Cut, lens: Lens) -> Spot { lens.project(stem(cut, lens)[1]) }

// How far the grip is dragged to add one to the cut's position. A plane that faces the player
// hardly moves on the screen as it slides, so there's a least distance.
fn notch(cut: Cut, lens: Lens) -> Spot {
  seen = lens.direction_of(cut.plane().normal)
  direction = if seen.length() < 0.01 { vec2(0.0, -1.0) } else { seen.normalize_or_zero() }
  direction * (max(seen.length(), 0.5) * cut.notch() * lens.scale)
}

pub fn dragged(cut: Cut, travel: Spot, lens: Lens) -> Cut {
  step = notch(cut, lens)
  cut.slid_by((travel.dot(step) / step.length_squared()).round().to_int_clamped(-100, 100))
}

pub fn draw_plane(painter: Painter, cut: Cut) {
  section = cut.plane().section()
  painter.fill(section, colors.steel.faded(0.12))
  painter.outline(section, colors.steel.faded(0.6), 2.0)
}

// The line that the cut makes on the faces that are in view.
pub fn draw_line(painter: Painter, cut: Cut) {
  section = cut.plane().section()
  for face in Face.all.map(Plane.of_face).filter(face => painter.lens.is_above(face)) {
    line = face.corners_on(section)
    painter.line(line, colors.ink.faded(0.55), 4.5)
    painter.line(line, colors.steel, 2.0)
  }
}

pub fn draw_grip(painter: Painter, cut: Cut) {
  spot = grip(cut, painter.lens)
  along = notch(cut, painter.lens).normalize_or_zero()
  painter.line(stem(cut, painter.lens), colors.steel, 2.0)
  painter.dot(spot, grip_radius + 5.0, colors.steel.faded(0.2))
  painter.dot(spot, grip_radius, colors.steel)
  painter.arrowhead(spot + along * 3.0, along * 7.0, colors.ink)
  painter.arrowhead(spot - along * 3.0, along * -7.0, colors.ink)
}
