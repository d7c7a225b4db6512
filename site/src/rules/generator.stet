// Makes the cheese that a label names.
import random { Rng }
import ./burrow
import ./cheese { Cheese, Exit, worm_count }
import ./cube { Face, Hole, distance_squared }
import ./label { Label, Ripeness }
import ./tunnel { Tunnel }

// The cheese stands on a board, so each of the other faces gets two holes.
const open_faces: List<Face> = [:top, :front, :right, :back, :left]

const entrance_range = 700

// Holes are kept this far apart, so that each is easy to read and to tap.
const hole_spacing = 420

const tries_for_worm = 60

pub fn make(label: Label) -> Cheese {
  var rng = random.stream(label.number, Int(label.ripeness))

  // The numbers are shuffled, so that they say nothing about the worms.
  var exits: List<Exit> = [1, 2, 3, 4, 5]
  rng.shuffle(edit exits)
  loop {
    tunnels = dig_all(label.ripeness, edit rng) else continue
    if not fills_the_cube(tunnels) { continue }
    return Cheese.of(tunnels, exits) else panic("each worm keeps clear of those before it")
  }
}

// Returns none if the first worms leave no room for a later one.
fn dig_all(ripeness: Ripeness, edit rng: Rng) -> List<Tunnel>? {
  var faces = open_faces + open_faces
  rng.shuffle(edit faces)
  var tunnels = List<Tunnel>()
  for i in 0..worm_count {
    tunnels.push(try dig_next(faces[2 * i], faces[2 * i + 1], ripeness, tunnels, edit rng))
  }

  tunnels
}

fn dig_next(from: Face, to: Face, ripeness: Ripeness, dug: [Tunnel], edit rng: Rng) -> Tunnel? {
  holes = dug.flat_map(tunnel => [tunnel.entrance, tunnel.exit])
  for _ in 0..tries_for_worm {
    entrance = any_hole(from, edit rng)
    if not has_room(entrance, holes) { continue }
    next = burrow.dig(entrance, to, ripeness.legs, dug, edit rng) else continue
    if has_room(next.exit, holes) and has_room(next.exit, [entrance]) { return next }
  }

  none
}

fn any_hole(face: Face, edit rng: Rng) -> Hole {
  u = rng.between(-entrance_range, entrance_range)
  v = rng.between(-entrance_range, entrance_range)
  Hole { face, u, v }
}

fn has_room(hole: Hole, others: [Hole]) -> Bool {
  others.all(other => distance_squared(hole.middle(), other.middle()) >= hole_spacing.pow(2))
}

// Every eighth of the cube has at least a twentieth of the bites, so few cuts come up empty.
fn fills_the_cube(tunnels: [Tunnel]) -> Bool {
  bites = tunnels.flat_map(tunnel => tunnel.bites)
  var counts = Map<(Bool, Bool, Bool), Int>()
  for bite in bites {
    counts.get_or_insert((bite.x > 0, bite.y > 0, bite.z > 0), 0) += 1
  }

  counts.count((_, count) => count * 20 >= bites.size) == 8
}
