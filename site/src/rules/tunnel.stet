// A tunnel is a chain of bites. Each bite is a ball of cheese that a worm has eaten, and they
// overlap so closely that together they make a smooth tube.
import ./cube { Hole, Point, alignment, distance_squared }

pub const radius = 100

// The furthest that one bite may be from the next.
pub const longest_step = 27

// The least cheese that is left between two tunnels, or between a tunnel and the outside.
pub const wall = 60

// So bites of two tunnels are this far apart, and a buried bite is this far in.
pub const clearance = 2 * radius + wall
pub const buried_depth = radius + wall

// Bites of one tunnel that are up to this many steps apart are near each other, so they need no
// wall between them.
pub const near_steps = 14

pub type Tunnel {
  pub readonly entrance: Hole,
  pub readonly exit: Hole,
  pub readonly bites: List<Point>,
}
  claim are_clear(@entrance.middle(), @exit.middle())
  claim joins(@bites, @entrance, @exit)
  claim every bite in @bites { is_covered(bite, @entrance, @exit) }
  claim every later in 0..@bites.size {
    every earlier in 0..later { leaves_behind(@bites, earlier, later) }
  }

// Returns none unless the bites make one unbroken tunnel, which opens at just these two holes and
// never runs into itself.
pub fn Tunnel.of(entrance: Hole, exit: Hole, take bites: List<Point>) -> Tunnel? {
  if not are_clear(entrance.middle(), exit.middle()) { return none }
  if not joins(bites, entrance, exit) { return none }
  if not bites.all(bite => is_covered(bite, entrance, exit)) { return none }
  keeps_going = bites.size.all_below(later => later.all_below(earlier => {
    leaves_behind(bites, earlier, later)
  }))

  if keeps_going { Tunnel { entrance, exit, bites } } else { none }
}

fn joins(bites: [Point], entrance: Hole, exit: Hole) -> Bool {
  bites.size >= 2
    and bites[0] == entrance.middle()
    and bites[bites.size - 1] == exit.middle()
    and (bites.size - 1).all_below(i => is_one_step(bites[i], bites[i + 1]))
}

fn is_one_step(a: Point, b: Point) -> Bool { distance_squared(a, b) <= longest_step * longest_step }

// Within `near_steps`, a tunnel turns by less than a right angle. Beyond that, it leaves a whole
// wall between itself and where it has been.
fn leaves_behind(bites: [Point], earlier: Int, later: Int) -> Bool {
  require 0 <= earlier < later < bites.size

  if later - earlier > near_steps { return are_clear(bites[earlier], bites[later]) }
  alignment(bites[earlier], bites[earlier + 1], bites[later - 1], bites[later]) > 0
}

// A bite may only come near the surface directly under one of the tunnel's own holes.
fn is_covered(bite: Point, entrance: Hole, exit: Hole) -> Bool {
  depth = bite.depth()
  depth >= buried_depth or bite == entrance.point_at(depth) or bite == exit.point_at(depth)
}

// Whether bites at these two points would leave a whole wall between them.
pub fn are_clear(a: Point, b: Point) -> Bool { distance_squared(a, b) >= clearance * clearance }

pub fn Tunnel.is_clear_of(self, other: Tunnel) -> Bool {
  @bites.all(bite => other.bites.all(theirs => are_clear(bite, theirs)))
}

// Whether this tunnel's worm has eaten the cheese at a point.
pub fn Tunnel.holds(self, point: Point) -> Bool {
  @bites.any(bite => distance_squared(bite, point) <= radius * radius)
}
