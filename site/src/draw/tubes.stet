// The true tunnels, drawn as the worms that fill them.
import ../rules/cheese { Worm }
import ../rules/plane { Plane }
import ../rules/round { Round }
import ../rules/space { Vector, place_of }
import ../rules/tunnel { Tunnel }
import ./camera { Lens }
import ./colors { Color }
import ./expression
import ./holes { head_radius }
import ./look { Look }
import ./painter { Painter }

// A tube is painted in coats that get narrower and lighter. Each counts as a little nearer to the
// eye than the last, so sorting all the strokes by nearness both shades the tubes and weaves them.
table Coat | width: F64 | light: F64 {
  edge     | 1.0        | -0.62
  shadow   | 0.92       | -0.36
  side     | 0.77       | -0.17
  body     | 0.58       | 0.0
  sheen    | 0.34       | 0.16
  glint    | 0.13       | 0.4
}

// How much nearer the top coat is than the first, in radii. Much more would let it show through a
// tube that passes in front.
const relief = 2.2

type Paint = stroke(to: Vector, radius: F64, color: Color) | face(is_caught: Bool, radius: F64)

pub type Dab { place: Vector, nearness: F64, paint: Paint }

// The dabs that paint all five worms, from the back to the front. If one worm is chosen, the
// others are drawn thin.
pub fn dabs(round: Round, lens: Lens, look: Look) -> List<Dab> {
  var all = List<Dab>()
  for worm in Worm.all {
    girth = if look.worm is none or look.worm == worm { 1.0 } else { 0.22 }
    places = spine(round.true_tunnel(worm) else panic("worms are only drawn after the melt"))
    color = colors.of_worm(worm)
    for i in 1..places.size {
      all += coats(lens, places[i - 1], places[i], F64(tunnel.radius) * girth, color)
    }

    (head, radius) = (places[places.size - 1], head_radius * girth)
    all += coats(lens, places[places.size - 2], head, radius, color)
    all.push(Dab {
      place: head,
      nearness: lens.nearness(head) + radius * relief,
      paint: :face(round.is_right(worm), radius),
    })
  }

  all.sort_by(dab => dab.nearness)
  all
}

// Every other bite is enough for a smooth curve.
fn spine(dug: Tunnel) -> List<Vector> {
  last = dug.bites.size - 1
  List.filled_by(last.ceil_div(2) + 1, i => place_of(dug.bites[min(2 * i, last)]))
}

fn coats(lens: Lens, from: Vector, to: Vector, radius: F64, color: Color) -> List<Dab> {
  toward_lamp = (lens.bearing.up * 0.42 - lens.bearing.right * 0.26) * radius
  Coat.all.map(coat => {
    shift = toward_lamp * (1.0 - coat.width)
    bulge = radius * (1.0 - coat.width) * relief
    tint = color.mix(if coat.light < 0.0 { colors.ink } else { colors.cream }, coat.light.abs())
    Dab {
      place: from + shift,
      nearness: lens.nearness(from.mix(to, 0.5)) + bulge,
      paint: :stroke(to + shift, radius * coat.width, tint),
    }
  })
}

pub fn Dab.is_above(self, plane: Plane) -> Bool { plane.height_of(@place) > 0.0 }

pub fn draw(painter: Painter, all: [Dab]) {
  for dab in all {
    scale = painter.lens.scale_at(dab.place)
    match dab.paint {
      :stroke(to, radius, color) => painter.line([dab.place, to], color, 2.0 * radius * scale)
      :face(is_caught, radius) =>
        expression.draw(painter, painter.lens.project(dab.place), radius * scale, is_caught)
    }
  }
}
