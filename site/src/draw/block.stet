// The board, and the whole cheese that stands on it.
import random
import ../rules/cube { Face }
import ../rules/plane { Plane, ring }
import ../rules/space { Vector, half, outward, vector }
import ./camera { Lens }
import ./colors { Color }
import ./painter { Painter }

const board_radius = 1620.0
const board_thickness = 90.0
const up = outward(:top)

// The board fades as the eye sinks, so that it never hides the slices from below.
pub fn board_opacity(lens: Lens) -> F64 { ((lens.eye().y + half) / 1500.0).clamp(0.0, 1.0) }

pub fn draw_board(painter: Painter) {
  middle = up * -half
  across = painter.lens.bearing.right * board_radius
  rim = ring(middle, up, board_radius, corners: 72)
  dark_wood = colors.wood.mix(colors.hollow, 0.55)
  painter.fill(rim.map(place => place - up * board_thickness), dark_wood.mix(colors.ink, 0.3))
  painter.fill_blend(rim, (middle - across, colors.wood), (middle + across, dark_wood))
  painter.within(rim, () => {
    for z in -1350..=1350 by 300 {
      seam = [vector(-board_radius, -half, F64(z)), vector(board_radius, -half, F64(z))]
      painter.line(seam, colors.hollow.faded(0.3), 1.0)
    }
  })

  painter.outline(rim, colors.cream.faded(0.14), 1.5)
  for face in [Face.front, :right, :back, :left] {
    painter.engrave(
      face.name.upper_ascii(),
      middle + outward(face) * 1330.0,
      -outward(face),
      colors.cream.faded(0.4),
    )
  }
}

pub fn draw_solid(painter: Painter) {
  draw_shadow(painter)
  for face in Face.all.filter(face => painter.lens.sees(face)) { draw_face(painter, face) }
}

fn draw_shadow(painter: Painter) {
  for width in [90.0, 180.0, 270.0, 360.0] {
    shade = colors.ink.faded(0.1 * board_opacity(painter.lens))
    painter.outline(corners(:bottom), shade, width * painter.lens.scale)
  }
}

fn draw_face(painter: Painter, face: Face) {
  color = shade(painter.lens, outward(face))
  light = toward_light(painter.lens)
  by_light = corners(face).sorted_by(corner => corner.dot(light))
  dimmest = (by_light[0], color.mix(colors.rind, 0.14))
  brightest = (by_light[3], color.mix(colors.cream, 0.14))
  painter.fill_blend(corners(face), dimmest, brightest)
  draw_crystals(painter, face)
  painter.outline(corners(face), colors.cheese_lit.faded(0.8), 2.0)
}

// The flecks are pale and tiny, so that none is mistaken for a hole.
fn draw_crystals(painter: Painter, face: Face) {
  var rng = random.new(Int(face))
  for _ in 0..50 {
    place = on_face(face, 1.9 * rng.float() - 0.95, 1.9 * rng.float() - 0.95)
    fleck = ring(place, outward(face), 5.0 + 8.0 * rng.float(), corners: 6)
    painter.fill(fleck, colors.cream.faded(0.3))
  }
}

// The lamp is over the player's left shoulder, wherever they stand.
pub fn toward_light(lens: Lens) -> Vector {
  (
    lens.bearing.up * 0.75 - lens.bearing.right * 0.45 + lens.bearing.toward * 0.5
  ).normalize_or_zero()
}

// The color of cheese whose surface faces this way.
pub fn shade(lens: Lens, normal: Vector) -> Color {
  colors.cheese_shaded.mix(colors.cheese_lit, normal.dot(toward_light(lens)) * 0.85 + 0.2)
}

pub fn corners(face: Face) -> List<Vector> {
  [(-1.0, -1.0), (1.0, -1.0), (1.0, 1.0), (-1.0, 1.0)].map(((u, v)) => on_face(face, u, v))
}

// `u` and `v` run from -1 to 1.
fn on_face(face: Face, u: F64, v: F64) -> Vector {
  normal = outward(face)
  across = vector(normal.y, normal.z, normal.x)
  (normal + across * u + normal.cross(across) * v) * half
}
