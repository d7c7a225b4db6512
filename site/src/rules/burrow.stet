// One worm, eating its way through the cheese. This only proposes a route, and `Tunnel.of` and
// `Cheese.of` decide whether it keeps the rules.
import random { Rng }
import ./cube { Face, FaceCoordinate, Hole, Point }
import ./space { Vector, distance, half, nearest_point, outward, place_of, vector }
import ./tunnel { Tunnel, buried_depth, clearance, longest_step, near_steps }

const step = 25

// A worm turns by at most this many radians in a step, so its tightest bend has a radius of 250.
const sharpest_turn = 0.1

const steps_in_leg = 20
const tries_for_leg = 5

// Worms aim for places within this distance of the middle, so that they wind round each other.
const roaming_range = 650

// The last leg makes for the exit's side, and has to leave no longer a straight run than this.
const longest_way_out = 450.0

type Burrow { bites: List<Point>, head: Vector, heading: Vector }

// Digs from the entrance to some place on the exit's face, keeping clear of the other tunnels.
// Returns none if the worm gets boxed in.
pub fn dig(entrance: Hole, to: Face, legs: Size, others: [Tunnel], edit rng: Rng) -> Tunnel? {
  start = try Burrow.enter(entrance, others)
  bites = try start.wander(legs, to, others, edit rng)
  Tunnel.of(entrance, try hole_over(try bites.last(), to), bites)
}

fn Burrow.enter(hole: Hole, others: [Tunnel]) -> Burrow? {
  var burrow = Burrow { bites: [], head: place_of(hole.middle()), heading: -outward(hole.face) }
  if not burrow.eat(hole.middle(), others) { return none }
  for _ in 0..buried_depth.ceil_div(step) {
    if not burrow.eat(burrow.step_toward(-outward(hole.face)), others) { return none }
  }

  burrow
}

// Returns the bites of the whole tunnel. A leg that comes too close to another tunnel, or leads to
// a dead end, is rerouted toward a different place.
fn Burrow.wander(self, legs: Size, to: Face, others: [Tunnel], edit rng: Rng) -> List<Point>? {
  if legs == 0 { return @way_out(to, others) }
  for _ in 0..tries_for_leg {
    var goal = vector(roam(edit rng), roam(edit rng), roam(edit rng))
    if legs == 1 { goal += outward(to) * F64(roaming_range) }
    longer = @with_leg(goal, others) else continue
    if longer.wander(legs - 1, to, others, edit rng) is some(bites) { return bites }
  }

  none
}

fn roam(edit rng: Rng) -> F64 { F64(rng.between(-roaming_range, roaming_range)) }

fn Burrow.with_leg(self, goal: Vector, others: [Tunnel]) -> Burrow? {
  direction = try (goal - @head).normalize()
  var longer = self
  for _ in 0..steps_in_leg {
    bite = longer.step_toward(direction)
    if bite.depth() < buried_depth or not longer.eat(bite, others) { return none }
  }

  longer
}

// Turns squarely toward a face, and eats straight out through it.
fn Burrow.way_out(self, face: Face, others: [Tunnel]) -> List<Point>? {
  var longer = self
  while longer.heading != outward(face) {
    bite = longer.step_toward(outward(face))
    if bite.depth() < buried_depth or not longer.eat(bite, others) { return none }
  }

  if longer.head.dot(outward(face)) < half - longest_way_out { return none }
  exit = try hole_over(nearest_point(longer.head), face)
  while longer.bites.last() != exit.middle() {
    if not longer.eat(longer.step_toward(outward(face)), others) { return none }
  }

  longer.bites
}

fn Burrow.step_toward(edit self, direction: Vector) -> Point {
  if (direction - @heading).length() <= sharpest_turn {
    @heading = direction
  } else {
    sideways = (direction - @heading * direction.dot(@heading)).normalize_or_zero()
    @heading = (@heading + sideways * sharpest_turn).normalize_or_zero()
  }

  @head += @heading * F64(step)
  nearest_point(@head)
}

// Returns false if the bite would be too close to another tunnel, or to an earlier part of this
// one.
fn Burrow.eat(edit self, bite: Point, others: [Tunnel]) -> Bool {
  earlier = @bites[..max(@bites.size - near_steps, 0)]
  if others.any(other => not is_clear(bite, other.bites)) or not is_clear(bite, earlier) {
    return false
  }

  @bites.push(bite)
  true
}

// Each bite of a tunnel is within a step of the next, so the ones after a distant bite needn't be
// looked at. Most of the time that it takes to make a cheese is spent here.
fn is_clear(bite: Point, chain: [Point]) -> Bool {
  var at = 0
  while at < chain.size {
    room = distance(place_of(bite), place_of(chain[at])) - F64(clearance)
    if room < 0.0 { return false }
    at += 1 + (room / F64(longest_step)).floor().to_int_clamped(0, chain.size)
  }

  true
}

fn hole_over(point: Point, face: Face) -> Hole? {
  (u, v) = match face {
    :top | :bottom => (point.x, point.z)
    :front | :back => (point.x, point.y)
    :right | :left => (point.z, point.y)
  }

  Hole { face, u: try FaceCoordinate.of(u), v: try FaceCoordinate.of(v) }
}
