// Nudges a pin aside, so that it hides nothing. The discs here are on a canvas, in pixels.
import vectors { vec2 }
import ../rules/outline { Disc, Spot }

// Moves a disc as little as it takes to overlap none of the others.
pub fn clear_of(wanted: Disc, others: [Disc]) -> Disc {
  // The disc's middle has to keep out of these.
  zones = others.map(other => Disc { ..other, radius: other.radius + wanted.radius })
  if is_outside(wanted.middle, zones) { return wanted }

  // So it goes straight out to the edge of one, or to where the edges of two cross.
  var spots = List<Spot>()
  for i, zone in zones {
    way_out = (wanted.middle - zone.middle).normalize() else vec2(1.0, 0.0)
    spots.push(zone.middle + way_out * zone.radius)
    for other in zones[..i] { spots += crossings(zone, other) }
  }

  spots.sort_by(spot => (spot - wanted.middle).length_squared())
  middle = spots.first_where(spot => is_outside(spot, zones)) else panic("the zones have an edge")
  Disc { ..wanted, middle }
}

// A spot on an edge is outside, however it was rounded.
fn is_outside(spot: Spot, zones: [Disc]) -> Bool {
  zones.all(zone => (spot - zone.middle).length() > zone.radius - 0.01)
}

fn crossings(one: Disc, other: Disc) -> List<Spot> {
  apart = (other.middle - one.middle).length()
  if apart >= one.radius + other.radius or apart <= (one.radius - other.radius).abs() { return [] }
  way = (other.middle - one.middle) / apart
  along = (apart.powi(2) + one.radius.powi(2) - other.radius.powi(2)) / (2.0 * apart)
  aside = way.perpendicular() * (one.radius.powi(2) - along.powi(2)).abs().sqrt()
  [one.middle + way * along + aside, one.middle + way * along - aside]
}
