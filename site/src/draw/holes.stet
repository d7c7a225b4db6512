// The ten holes, and the pins that name them. An entrance has a round pin in its worm's color. An
// exit has a square one, which only takes a color from the player's own answer.
import ../rules/cheese { Exit, Worm, worm_count }
import ../rules/cube { Hole }
import ../rules/plane { Plane, ring }
import ../rules/round { Round }
import ../rules/space { Vector, outward, place_of }
import ../rules/tunnel
import ./camera { Lens }
import ./colors { Color }
import ./look { Look }
import ./painter { Painter }

const pin_length = 250.0

pub type HoleName = entrance(Worm) | exit(Exit)

fn HoleName.symbol(self) -> Text {
  match self {
    :entrance(worm) => worm.letter
    :exit(exit) => "{exit}"
  }
}

pub data Pin { name: HoleName, hole: Hole, color: Color, is_chosen: Bool = false }

// The furthest pin comes first.
pub fn pins(round: Round, lens: Lens, look: Look) -> List<Pin> {
  var all = Worm.all.map(worm => {
    hole = round.cheese.tunnel(worm).entrance
    Pin { name: :entrance(worm), hole, color: colors.of_worm(worm), is_chosen: look.worm == worm }
  })

  for exit in 1..=worm_count {
    color = round.pairing.worm_leaving(exit).map(colors.of_worm) else colors.cream
    all.push(Pin { name: :exit(exit), hole: round.cheese.exit_hole(exit), color })
  }

  all.sorted_by(pin => lens.nearness(pin.head()))
}

pub fn Pin.head(self) -> Vector { place_of(@hole.middle()) + outward(@hole.face) * pin_length }

pub fn Pin.is_facing(self, lens: Lens) -> Bool { lens.is_above(Plane.of_face(@hole.face)) }

// In pixels. A pin stays readable on a small screen.
pub fn Pin.radius(self, lens: Lens) -> F64 { (80.0 * lens.scale_at(@head())).clamp(9.5, 18.0) }

fn rim(hole: Hole, depth: cube.Depth) -> List<Vector> {
  ring(place_of(hole.point_at(depth)), outward(hole.face), F64(tunnel.radius))
}

// A hole in solid cheese gets darker as it goes in.
pub fn draw_shaft(painter: Painter, hole: Hole) {
  painter.within(rim(hole, 0), () => {
    for depth in 0..=120 by 15 {
      painter.fill(rim(hole, depth), colors.rind.mix(colors.hollow, 0.2 + F64(depth) / 150.0))
    }
  })
}

pub fn draw_rim(painter: Painter, pin: Pin) {
  painter.fill(rim(pin.hole, 0), pin.color.faded(0.12))
  painter.outline(rim(pin.hole, 0), pin.color, 2.0)
  painter.line([place_of(pin.hole.middle()), pin.head()], pin.color, 2.0)
}

pub fn draw_head(painter: Painter, pin: Pin) {
  (spot, radius) = (painter.lens.project(pin.head()), pin.radius(painter.lens))
  if pin.is_chosen {
    painter.dot(spot, radius + 6.0, pin.color.faded(0.35))
    painter.stroke_path(colors.cream, 2.0)
  }

  match pin.name {
    :entrance(_) => painter.dot(spot, radius, pin.color)
    :exit(_) => painter.square(spot, 1.8 * radius, pin.color)
  }

  painter.stroke_path(colors.ink, 1.5)
  painter.write(pin.name.symbol(), spot, (1.15 * radius).round(), colors.ink)
}
