// One slice, laid flat.
import vectors { vec2 }
import ../rules/cube { Face }
import ../rules/outline { Spot }
import ../rules/plane { Plane, middle_of }
import ../rules/round { OvalId, Round }
import ../rules/slice { Slice }
import ../rules/space { distance, outward }
import ./camera { Lens }
import ./colors
import ./look { Look }
import ./painter { Painter }
import ./sheet

// The pixels that are left on each side for the names of the faces.
const margin = vec2(42.0, 20.0)

// A lens that looks squarely at the slice, and fits it into a canvas of this size.
pub fn lens_for(slice: Slice, size: Spot) -> Lens {
  unfitted = Lens { bearing: slice.cut.bearing(), middle: vec2(0.0, 0.0), scale: 1.0 }
  spots = slice.edge.map(corner => unfitted.project(corner))
  var low = spots[0], high = spots[0]
  for spot in spots { (low, high) = (low.min(spot), high.max(spot)) }
  room = (size - margin * 2.0).over(high - low)

  // A sliver off a corner isn't blown up to fill the canvas.
  scale = min(room.x, room.y).clamp(0.01, 0.25)
  Lens { ..unfitted, middle: size / 2.0 - (low + high) * (scale / 2.0), scale }
}

pub fn draw(painter: Painter, round: Round, look: Look) {
  sheet.draw(painter, round, look.shown, look)
  for face in Face.all { name_edge(painter, round.slices[look.shown], face) }
  for i, oval in round.slices[look.shown].ovals {
    worm = look.worm_of(round, OvalId { slice: look.shown, oval: i }) else continue
    painter.write(worm.letter, painter.lens.project(oval.middle), 13.0, colors.ink)
  }
}

fn name_edge(painter: Painter, slice: Slice, face: Face) {
  ends = slice.edge.filter(corner => Plane.of_face(face).height_of(corner) > -0.01)
  if not ends.any(end => distance(end, ends[0]) * painter.lens.scale > 40.0) { return }
  middle = painter.lens.project(middle_of(ends))
  away = (
    painter.lens.project(middle_of(ends) + flatten(outward(face), painter.lens)) - middle
  ).normalize_or_zero()
  painter.write(
    face.name,
    middle + away.times(vec2(22.0, 11.0)) / away.max_abs_component(),
    11.0,
    colors.caption,
  )
}

fn flatten(direction: space.Vector, lens: Lens) -> space.Vector {
  direction - lens.bearing.toward * lens.nearness(direction)
}
