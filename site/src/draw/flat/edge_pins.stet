// Places the pins of the holes that are near the flat slice's edge.
import extra/space/shapes
import ../../rules/cube { Hole }
import ../../rules/round { Round }
import ../../rules/slice { Slice }
import ../../rules/space { Vector, distance, outward, place_of }
import ../camera { Lens }
import ../holes { Pin }
import ../look { Look }
import ../nudge
import ./faces { side_on }
import ./sign { Sign }

// A hole is pinned to a slice if it's within this distance of the edge.
const nearby = 200.0

// In pixels. A larger pin would reach the names of the faces.
const pin_radius = 10.5

pub fn pin_signs(round: Round, lens: Lens, look: Look) -> List<Sign> {
  var all = List<Sign>()
  for in_frame in holes.pins(round, lens, look) {
    pin = pin_beside(round.slices[look.shown], in_frame, lens, look) else continue
    disc = nudge.clear_of(pin.disc(lens), all.map(sign => sign.disc))
    all.push(Sign { opening: :hole(pin.name), symbol: :pin(pin), disc })
  }

  all
}

// A hole that's near the slice's edge is pinned there, to show where a worm comes in or goes out.
fn place_beside(slice: Slice, hole: Hole) -> Vector? {
  middle = place_of(hole.middle())
  [from, to] = try side_on(hole.face, slice)
  nearest = shapes.closest_point_on_segment(middle, from, to)
  if distance(nearest, middle) > nearby { none } else { nearest }
}

fn pin_beside(slice: Slice, pin: Pin, lens: Lens, look: Look) -> Pin? {
  nearest = try place_beside(slice, pin.hole)
  plane = slice.cut.plane()
  away = (plane.foot_of(nearest + outward(pin.hole.face)) - nearest).normalize_or_zero()

  // A ring would reach the face's name, if its pin stood out as far as the others do.
  head = if look.rings(:hole(pin.name)) { nearest } else { nearest + away * (6.0 / lens.scale) }
  Pin { ..pin, head, is_chosen: false, largest_radius: pin_radius }
}
