// Paints one slice, laid flat, with its signs where the layout has put them.
import ../../rules/neighbors { Neighbors, with_neighbors }
import ../../rules/opening { Opening, OvalId }
import ../../rules/plane { ring }
import ../../rules/round { Round }
import ../../rules/slice { Oval, Slice }
import ../../rules/space { Vector }
import ../colors
import ../holes { Pin }
import ../look { Look }
import ../painter { Painter }
import ../sheet
import ../wires
import ./faces
import ./layout { Layout }
import ./sign { Sign }

pub fn draw(painter: Painter, round: Round, look: Look, layout: Layout) {
  slice = round.slices[look.shown]
  neighbors = Neighbors.of(round.slices, look.shown)
  sheet.draw(painter, round, look.shown, look)
  if neighbors.over is some(index) {
    painter.dashed([6.0, 5.0], () => trace_over(painter, round, index, look))
  }

  if neighbors.under is some(index) {
    painter.dashed([0.1, 4.0], () => trace_over(painter, round, index, look))
  }

  for index in with_neighbors(round.slices, look.shown) {
    for i, oval in round.slices[index].ovals {
      opening = Opening.oval(OvalId { slice: index, oval: i })
      if look.rings(opening) {
        wires.draw_ring(painter, laid_on(slice, oval), opening, look)
      }
    }
  }

  for name in faces.names(slice, painter.lens) {
    painter.write(name.face.name, name.middle, 11.0, colors.caption)
  }

  for sign in layout.signs { draw_tether(painter, sign) }
  for sign in layout.signs { draw_sign(painter, sign, look) }
}

fn draw_tether(painter: Painter, sign: Sign) {
  tether = sign.tether else return
  from = sign.disc.middle + (tether - sign.disc.middle).normalize_or_zero() * sign.disc.radius
  painter.tie(from, tether, colors.ink, 3.0)
  painter.stroke_path(colors.cream, 1.2)
}

fn draw_sign(painter: Painter, sign: Sign, look: Look) {
  (lens, spot) = (painter.lens, sign.disc.middle)
  match sign.symbol {
    :pin(pin) => {
      head = lens.place_at(spot, pin.head)
      halo = ring(head, lens.bearing.toward, (sign.disc.radius + 2.0) / lens.scale_at(head))
      wires.draw_ring(painter, halo, :hole(pin.name), look)
      holes.draw_head(painter, Pin { ..pin, head })
    }
    :letter(worm, has_disc) => {
      if has_disc { painter.dot(spot, sign.disc.radius, colors.of_worm(worm)) }
      painter.write(worm.letter, spot, 13.0, colors.ink)
    }
    :number(number) => {
      painter.dot(spot, sign.disc.radius, colors.ink)
      painter.write("{number}", spot, 11.0, colors.cream)
    }
  }
}

fn trace_over(painter: Painter, round: Round, index: Size, look: Look) {
  for i, oval in round.slices[index].ovals {
    color =
      look.worm_of(round, OvalId { slice: index, oval: i }).map(colors.of_worm) else colors.rind
    painter.outline(laid_on(round.slices[look.shown], oval), color.mix(colors.ink, 0.2), 1.7)
  }
}

fn laid_on(slice: Slice, oval: Oval) -> List<Vector> {
  plane = slice.cut.plane()
  oval.edge.map(place => plane.foot_of(place))
}
