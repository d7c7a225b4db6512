// Finds room on the flat slice for the ovals' numbers and letters. Everything here is in pixels.
import math { tau }
import vectors { vec2 }
import ../../rules/outline { Disc, Spot }
import ../../rules/slice { Slice }
import ../camera { Lens }
import ../patch { Patch }

// This much cheese shows between a sign and its neighbors, so that they don't look joined.
pub const wall = 2.0

// A sign that's further than this from its oval isn't beside it.
const reach = 14.0

// A sign that's beside its oval and as near as this needs no line to it.
const close = 4.0

// An oval, and a disc round its middle that holds all of it.
data FlatOval { patch: Patch, bounds: Disc }

// The slice on its canvas, and the room that has been taken on it so far.
pub type Ground { size: Spot, cheese: Patch, ovals: List<FlatOval>, taken: List<Disc> }

// The signs will keep off `taken`, and inside a canvas of this size.
pub fn Ground.new(slice: Slice, lens: Lens, size: Spot, taken: [Disc]) -> Ground {
  ovals = slice.ovals.map(oval => {
    (patch, middle) = (Patch.of(oval.edge, lens), lens.project(oval.middle))
    var radius = 0.0
    for spot in patch.edge { radius = max(radius, (spot - middle).length()) }
    FlatOval { patch, bounds: Disc { middle, radius } }
  })

  Ground { size, cheese: Patch.of(slice.edge, lens), ovals, taken }
}

// Takes the clear place that's nearest the oval's middle, on the oval or plainly beside it, and off
// `spared` if it can. Failing that, it takes the nearest clear place of all. Returns the sign's
// disc, and its tether if it needs one.
pub fn Ground.place(edit self, oval: Size, radius: F64, spared: Disc? = none) -> (Disc, Spot?) {
  own = @ovals[oval]
  beside = @beside(oval, radius, spared) else @beside(oval, radius, none)
  found = beside else @nearest_clear(oval, radius, @size.length(), _ => true)

  // The canvas has no room at all until it's been measured.
  disc = Disc { middle: found else own.bounds.middle, radius }
  is_plain = beside is not none and own.patch.gap_to(disc.middle) <= radius + close
  tether = if is_plain { none } else { some(own.patch.nearest_on_edge(disc.middle)) }
  @taken.push(disc)
  (disc, tether)
}

// Whether most of a sign has cheese behind it, and not the panel.
pub fn Ground.is_on_cheese(self, disc: Disc) -> Bool {
  @cheese.gap_to(disc.middle) < wall - disc.radius
}

fn Ground.beside(self, oval: Size, radius: F64, spared: Disc?) -> Spot? {
  own = @ovals[oval]
  @nearest_clear(oval, radius, own.bounds.radius + radius + reach, disc => {
    if spared is some(other) and not is_clear_of(disc, other) { return false }
    gap = own.patch.gap_to(disc.middle) - radius
    gap <= reach and gap + wall <= @gap_to_others(oval, disc)
  })
}

// Goes outward a pixel at a time. Of places that are as near, it prefers one on the cheese, and
// then one that's well away from the other ovals.
fn Ground.nearest_clear(
  self,
  oval: Size,
  radius: F64,
  limit: F64,
  suits: fn(Disc) -> Bool,
) -> Spot? {
  for pixels in 0..=limit.to_int_clamped() {
    free = circle(@ovals[oval].bounds.middle, pixels)
      .map(middle => Disc { middle, radius })
      .filter(disc => @is_free(disc) and @gap_to_others(oval, disc) >= wall and suits(disc))
    best = free.min_by(disc => (not @is_on_cheese(disc), -@gap_to_others(oval, disc)))
    if best is some(disc) { return disc.middle }
  }

  none
}

// Spots that are about a pixel apart, starting on the right.
fn circle(middle: Spot, radius: Int) -> List<Spot> {
  count = 6 * radius + 1
  List.filled_by(count, i => {
    angle = tau * F64(i) / F64(count)
    middle + vec2(angle.cos(), angle.sin()) * F64(radius)
  })
}

fn Ground.is_free(self, disc: Disc) -> Bool {
  to_edges = disc.middle.min(@size - disc.middle)
  min(to_edges.x, to_edges.y) >= disc.radius and @taken.all(other => is_clear_of(disc, other))
}

// A disc that's just a wall away is clear, however that was rounded.
fn is_clear_of(disc: Disc, other: Disc) -> Bool {
  (disc.middle - other.middle).length() > disc.radius + other.radius + wall - 0.01
}

// Ovals that are out of reach make no difference, so they aren't measured.
fn Ground.gap_to_others(self, oval: Size, disc: Disc) -> F64 {
  var gap = reach + wall
  for i, other in @ovals {
    at_least = (other.bounds.middle - disc.middle).length() - other.bounds.radius - disc.radius
    if i != oval and at_least < gap {
      gap = min(gap, other.patch.gap_to(disc.middle) - disc.radius)
    }
  }

  gap
}
