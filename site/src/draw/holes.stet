// The ten holes, and the pins that name them. An entrance has a round pin in its worm's color. An
// exit has a square one, which takes its color from the player's answer until the melt begins.
import ../rules/cheese { Exit, Worm, worm_count }
import ../rules/cube { Hole }
import ../rules/opening { HoleName }
import ../rules/outline { Disc }
import ../rules/plane { Plane, ring }
import ../rules/round { Round }
import ../rules/space { Vector, outward, place_of }
import ../rules/tunnel
import ./camera { Lens }
import ./colors { Color }
import ./look { Look }
import ./lump
import ./painter { Painter }
import ./nudge

const pin_length = 250.0

// A worm's head is at its exit.
pub const head_radius = 130.0

pub data Pin {
  name: HoleName,
  hole: Hole,
  head: Vector,
  color: Color,
  is_chosen: Bool = false,
  largest_radius: F64 = 18.0,
}

// The furthest pin comes first.
pub fn pins(round: Round, lens: Lens, look: Look) -> List<Pin> {
  entrances = Worm.all.map(worm => entrance_pin(round, worm, look))
  exits = List.filled_by(worm_count, i => exit_pin(round, i + 1, lens, look))
  spread(entrances + exits, lens, look).sorted_by(pin => lens.nearness(pin.head))
}

// Leans each pin aside from the other pins and their holes. Those on the near side go first.
fn spread(upright: [Pin], lens: Lens, look: Look) -> List<Pin> {
  var placed = List<Pin>()
  for pin in upright.sorted_by(pin => not pin.is_facing(lens)) {
    mouths = upright.map(other => mouth_to_avoid(pin, other, lens, look))
    clear = nudge.clear_of(pin.disc(lens), mouths + placed.map(other => other.disc(lens)))
    head = if clear == pin.disc(lens) { pin.head } else { lens.place_at(clear.middle, pin.head) }
    placed.push(Pin { ..pin, head })
  }

  placed
}

// The hole or the worm's head under `other`, which `pin` keeps off. It counts for as much as it
// shows, so that a pin eases aside as the cheese fades or melts.
fn mouth_to_avoid(pin: Pin, other: Pin, lens: Lens, look: Look) -> Disc {
  emerged = if other.name is :exit(_) { min(4.0 * look.melt, 1.0) } else { 0.0 }
  showing = if other.is_facing(lens) { 1.0 } else { max(1.0 - look.solidity, look.melt) }
  share = if other.name == pin.name { emerged } else { showing }
  middle = place_of(other.hole.middle())
  radius = (F64(tunnel.radius) * (1.0 - emerged) + head_radius * emerged) * lens.scale_at(middle)
  Disc {
    middle: lens.project(middle),
    radius: radius * share - pin.disc(lens).radius * (1.0 - share),
  }
}

// As the cheese melts, this pin sinks onto the worm's tail.
fn entrance_pin(round: Round, worm: Worm, look: Look) -> Pin {
  hole = round.entrance_hole(worm)
  head = place_of(hole.middle()) + outward(hole.face) * (pin_length * (1.0 - look.melt))
  Pin {
    name: :entrance(worm),
    hole,
    head,
    color: colors.of_worm(worm),
    is_chosen: look.worm == worm,
  }
}

// As the cheese melts, this pin floats up over the worm's head.
fn exit_pin(round: Round, exit: Exit, lens: Lens, look: Look) -> Pin {
  hole = round.exit_hole(exit)
  head = place_of(hole.middle()) + outward(hole.face).mix(lens.bearing.up, look.melt) * pin_length
  color = worm_at(round, exit, look).map(colors.of_worm) else colors.cream
  Pin { name: :exit(exit), hole, head, color }
}

// The guess goes as the melt begins, and the truth comes as the cheese sinks past the worm's head.
fn worm_at(round: Round, exit: Exit, look: Look) -> Worm? {
  if look.melt == 0.0 { return round.pairing.worm_leaving(exit) }
  height = lump.surface(look.melt).height_of(place_of(round.exit_hole(exit).middle()))
  if height > -head_radius { round.true_worm_leaving(exit) } else { none }
}

pub fn Pin.is_facing(self, lens: Lens) -> Bool { lens.sees(@hole.face) }

// In pixels. A pin stays readable on a small screen.
pub fn Pin.radius(self, lens: Lens) -> F64 {
  (80.0 * lens.scale_at(@head)).clamp(9.5, @largest_radius)
}

// The room that a pin's head takes up, with its outline and most of a square one's corners.
pub fn Pin.disc(self, lens: Lens) -> Disc {
  Disc { middle: lens.project(@head), radius: 1.15 * @radius(lens) }
}

pub fn rim(hole: Hole, depth: cube.Depth) -> List<Vector> {
  ring(place_of(hole.point_at(depth)), outward(hole.face), F64(tunnel.radius))
}

// A hole in solid cheese gets darker as it goes in.
pub fn draw_shaft(painter: Painter, hole: Hole) {
  painter.within(rim(hole, 0), () => {
    for depth in 0..=120 by 15 {
      painter.fill(rim(hole, depth), colors.rind.mix(colors.hollow, 0.2 + F64(depth) / 150.0))
    }
  })
}

pub fn draw_rim(painter: Painter, pin: Pin) {
  painter.fill(rim(pin.hole, 0), pin.color.faded(0.12))
  painter.outline(rim(pin.hole, 0), pin.color, 2.0)
  painter.line([place_of(pin.hole.middle()), pin.head], pin.color, 2.0)
}

pub fn draw_head(painter: Painter, pin: Pin) {
  (spot, radius) = (painter.lens.project(pin.head), pin.radius(painter.lens))
  if pin.is_chosen {
    painter.dot(spot, radius + 6.0, pin.color.faded(0.35))
    painter.stroke_path(colors.cream, 2.0)
  }

  match pin.name {
    :entrance(_) => painter.dot(spot, radius, pin.color)
    :exit(_) => painter.square(spot, 1.8 * radius, pin.color)
  }

  painter.stroke_path(colors.ink, 1.5)
  painter.write(pin.name.symbol(), spot, (1.15 * radius).round(), colors.ink)
}
