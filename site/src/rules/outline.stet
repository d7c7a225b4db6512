// Finds the edge of some overlapping discs, by marching squares.
import vectors { vec2 }

pub type Spot = vectors.Vec2<F64>

pub data Disc { middle: Spot, radius: F64 }

const grid_step = 16.0

// Sorts discs into groups, each of which makes one connected blot.
pub fn blots(discs: [Disc]) -> List<List<Disc>> {
  var groups = List<List<Disc>>()
  for disc in discs {
    joined = groups.filter(group => touches(disc, group)).flat_map(group => group)
    groups.retain(group => not touches(disc, group))
    groups.push(joined + [disc])
  }

  groups
}

fn touches(disc: Disc, others: [Disc]) -> Bool { depth_in(others, disc.middle) > -disc.radius }

// How far a spot is inside a blot. It's negative outside.
fn depth_in(blot: [Disc], spot: Spot) -> F64 {
  var depth = -F64.infinity()
  for disc in blot {
    depth = max(depth, disc.radius - (spot - disc.middle).length())
  }

  depth
}

// Walks once round a blot, on a grid, with one foot inside it and one outside. `start` has to be
// inside. The feet are whole numbers of steps from there, so they come back exactly.
pub fn trace_edge(blot: [Disc], start: Spot) -> List<Spot> {
  grid = Grid { blot, start }
  var inside = vec2(0.0, 0.0), outside = vec2(1.0, 0.0)
  while grid.depth(outside) > 0.0 { (inside, outside) = (outside, outside + vec2(1.0, 0.0)) }

  first = (inside, outside)
  var edge = List<Spot>()
  loop {
    edge.push(grid.crossing(inside, outside))
    (inside, outside) = grid.stride(inside, outside)
    if (inside, outside) == first { return edge }
  }
}

type Grid { blot: [Disc], start: Spot }

fn Grid.spot(self, foot: Spot) -> Spot { @start + foot * grid_step }
fn Grid.depth(self, foot: Spot) -> F64 { depth_in(@blot, @spot(foot)) }

fn Grid.crossing(self, inside: Spot, outside: Spot) -> Spot {
  @spot(inside.mix(outside, @depth(inside) / (@depth(inside) - @depth(outside))))
}

fn Grid.stride(self, inside: Spot, outside: Spot) -> (Spot, Spot) {
  forward = (outside - inside).perpendicular()
  if @depth(inside + forward) <= 0.0 { return (inside, inside + forward) }
  if @depth(outside + forward) > 0.0 { return (outside + forward, outside) }
  (inside + forward, outside + forward)
}
