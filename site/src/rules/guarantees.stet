// What a player can rely on in any cheese. The types' own claims are about the middles of bites.
// These are about the hollows that a player sees.
import ./cheese { Cheese, Exit, Worm }
import ./cube { Hole, Point, alignment, distance_squared }
import ./opening { Opening }
import ./round { Round, has_opening }
import ./survey { Survey, owner_of_oval, wires_bridge }
import ./wire { Wire }
import ./tunnel { Tunnel, are_clear }

// Two tunnels can't look joined, however they're cut: any point in one is at least 60 units, or 3%
// of the cube's side, from any point in the other.
pub proof fn tunnels_never_look_joined(cheese: Cheese, one: Worm, other: Worm, p: Point, q: Point) {
  require one != other and cheese.tunnel(one).holds(p) and cheese.tunnel(other).holds(q)
  claim distance_squared(p, q) >= 60 * 60

  (a, b) = (bite_holding(cheese.tunnel(one), p), bite_holding(cheese.tunnel(other), q))
  bites_are_clear(cheese, one, other, a, b)
  wall_is_left(a, p, q, b)
}

// A tunnel is open at its entrance and its exit, and no other tunnel is.
pub proof fn each_hole_has_one_tunnel(cheese: Cheese, owner: Worm, worm: Worm) {
  claim cheese.tunnel(worm).holds(cheese.tunnel(owner).entrance.middle()) == (worm == owner)
  claim cheese.tunnel(worm).holds(cheese.tunnel(owner).exit.middle()) == (worm == owner)
}

// Wherever a tunnel breaks the surface, that's part of its entrance or its exit, and never both.
pub proof fn each_tunnel_has_two_holes(tunnel: Tunnel, point: Point) {
  require point.depth() == 0 and tunnel.holds(point)
  claim is_in_bite(tunnel.entrance.middle(), point) != is_in_bite(tunnel.exit.middle(), point)

  bite = bite_holding(tunnel, point)
  bite_fits_its_box(bite, point)

  // That bite is too near the surface to be buried, so it's under one hole or the other.
  opens_only_at_hole(tunnel.entrance, bite, point)
  opens_only_at_hole(tunnel.exit, bite, point)
  wall_is_left(tunnel.entrance.middle(), point, point, tunnel.exit.middle())
}

// A tunnel is open all the way from its entrance to its exit.
pub proof fn each_tunnel_is_unbroken(tunnel: Tunnel) {
  claim tunnel.bites.first() == tunnel.entrance.middle()
  claim every i in 1..tunnel.bites.size { is_in_bite(tunnel.bites[i - 1], tunnel.bites[i]) }
  claim tunnel.bites.last() == tunnel.exit.middle()
}

// A tunnel never forks by running into itself. The hollows of two bites that are more than 14 steps
// apart have as thick a wall between them as two tunnels do.
pub proof fn no_tunnel_touches_itself(
  tunnel: Tunnel,
  earlier: Size,
  later: Size,
  p: Point,
  q: Point,
) {
  require earlier + 14 < later < tunnel.bites.size
  require is_in_bite(tunnel.bites[earlier], p) and is_in_bite(tunnel.bites[later], q)
  claim distance_squared(p, q) >= 60 * 60

  wall_is_left(tunnel.bites[earlier], p, q, tunnel.bites[later])
}

// Nor has it a dead end, which the worm would have had to back out of. Of any three bites within 14
// steps, the first and the last are the furthest apart.
pub proof fn no_tunnel_doubles_back(tunnel: Tunnel, first: Size, middle: Size, last: Size) {
  require first < middle < last < tunnel.bites.size and last <= first + 14

  spec span = distance_squared(tunnel.bites[first], tunnel.bites[last])
  claim distance_squared(tunnel.bites[first], tunnel.bites[middle]) < span
  claim distance_squared(tunnel.bites[middle], tunnel.bites[last]) < span

  runs_are_aligned(tunnel, first, middle, last)
}

// Each of the numbers 1 to 5 is the exit of exactly one worm.
pub proof fn each_exit_has_one_worm(cheese: Cheese, exit: Exit) {
  claim Worm.all.count(worm => cheese.exit_of(worm) == exit) == 1
}

// A wire finds only openings that are there, in its own tunnel.
pub proof fn a_wire_stays_in_its_tunnel(round: Round, wire: Wire, find: Opening) {
  require round.wires.has(wire) and wire.finds.has(find)
  claim if Survey.of(round.cheese, round.slices) returns _ {
    has_opening(round.slices, find) and owner_of(round, find) == owner_of(round, wire.from)
  }
}

// Whatever was cut, a player who wires an entrance, and then all that's found, reaches its true
// exit.
pub proof fn wires_lead_to_the_true_exit(round: Round, worm: Worm, reached: [Opening]) {
  require reached.has(:hole(:entrance(worm)))
  require every from in reached {
    any wire in round.wires {
      wire.from == from and every find in wire.finds { reached.has(find) }
    }
  }

  claim if Survey.of(round.cheese, round.slices) returns _ {
    reached.has(:hole(:exit(round.cheese.exit_of(worm))))
  }

  (exit, last) = (round.cheese.exit_of(worm), round.cheese.tunnel(worm).bites.size - 1)
  if Survey.of(round.cheese, round.slices) returns survey {
    wires_bridge(survey, reached, :hole(:entrance(worm)), 0, :hole(:exit(exit)), last)
  }
}

spec fn owner_of(round: Round, opening: Opening) -> Worm? {
  match opening {
    :hole(:entrance(worm)) => worm
    :hole(:exit(exit)) => round.cheese.worm_leaving(exit)
    :oval(id) => owner_of_oval(round.cheese, round.slices, id)
  }
}

spec fn is_in_bite(bite: Point, point: Point) -> Bool { distance_squared(bite, point) <= 100 * 100 }

spec fn bite_holding(tunnel: Tunnel, point: Point) -> Point {
  tunnel.bites.first_where(bite => is_in_bite(bite, point)) else point
}

// A Cheese claims this of each two worms in one order only.
proof fn bites_are_clear(cheese: Cheese, one: Worm, other: Worm, a: Point, b: Point) {
  require one != other and cheese.tunnel(one).bites.has(a) and cheese.tunnel(other).bites.has(b)
  claim are_clear(a, b)
}

proof fn bite_fits_its_box(bite: Point, point: Point) {
  require is_in_bite(bite, point)
  claim (bite.x - point.x).abs() <= 100
  claim (bite.y - point.y).abs() <= 100
  claim (bite.z - point.z).abs() <= 100
}

// A bite that's straight under a hole takes no more of the surface than the hole does.
proof fn opens_only_at_hole(hole: Hole, bite: Point, point: Point) {
  require point.depth() == 0 and is_in_bite(bite, point)
  claim if bite == hole.point_at(bite.depth()) and bite.depth() <= 100 {
    is_in_bite(hole.middle(), point)
  }

  bite_fits_its_box(bite, point)
}

// Any two of 14 steps in a row are aligned, so a run of them is aligned with any later one.
proof fn run_is_aligned_with_step(tunnel: Tunnel, first: Size, middle: Size, last: Size) {
  require first < middle < last < tunnel.bites.size and last <= first + 14

  spec bites = tunnel.bites
  claim alignment(bites[first], bites[middle], bites[last - 1], bites[last]) > 0

  if middle > first + 1 { run_is_aligned_with_step(tunnel, first, middle - 1, last) }
}

// So it's also aligned with the run that follows it.
proof fn runs_are_aligned(tunnel: Tunnel, first: Size, middle: Size, last: Size) {
  require first < middle < last < tunnel.bites.size and last <= first + 14

  spec bites = tunnel.bites
  claim alignment(bites[first], bites[middle], bites[middle], bites[last]) > 0

  run_is_aligned_with_step(tunnel, first, middle, last)
  if last > middle + 1 { runs_are_aligned(tunnel, first, middle, last - 1) }
}

// This is the triangle inequality, along the way from bite `a` through `p` and `q` to bite `b`.
proof fn wall_is_left(a: Point, p: Point, q: Point, b: Point) {
  claim if are_clear(a, b) and is_in_bite(a, p) and is_in_bite(b, q) {
    distance_squared(p, q) >= 60 * 60
  }

  three_legs(a.x, p.x, q.x, b.x)
  three_legs(a.y, p.y, q.y, b.y)
  three_legs(a.z, p.z, q.z, b.z)
}

// The Cauchy-Schwarz inequality on one axis, for legs in the ratio 5 : 3 : 5, which is that of a
// radius, a wall and a radius.
proof fn three_legs(a: Int, p: Int, q: Int, b: Int) {
  claim 15 * square(a - b) <= 39 * square(a - p) + 65 * square(p - q) + 39 * square(b - q)

  (first, middle, last) = (a - p, p - q, q - b)
  prove 39 * square(a - p) + 65 * square(p - q) + 39 * square(b - q) - 15 * square(a - b)
    == square(3 * first - 5 * middle) + square(3 * last - 5 * middle) + 15 * square(first - last)
}

spec fn square(n: Int) -> Int {
  claim result >= 0

  n * n
}
