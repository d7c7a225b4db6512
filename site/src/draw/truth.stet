// The stage while the cheese melts, and afterward.
import ../rules/round { Round }
import ./block
import ./frame
import ./holes { Pin }
import ./look { Look }
import ./lump
import ./painter { Painter }
import ./sheet
import ./tubes
import ./wires

pub fn draw(painter: Painter, round: Round, look: Look) {
  pins = holes.pins(round, painter.lens, look)
  surface = lump.surface(look.melt)
  painter.faded(look.melt, () => frame.draw_far_edges(painter))
  if painter.lens.is_above(surface) {
    draw_cheese(painter, pins, look.melt)
    draw_uncovered(painter, round, look, pins)
  } else {
    draw_uncovered(painter, round, look, pins)
    draw_cheese(painter, pins, look.melt)
  }

  for pin in pins.filter(pin => pin.is_facing(painter.lens)) { holes.draw_head(painter, pin) }
}

// The pins go over the worms, so that no worm hides a letter or a number.
fn draw_uncovered(painter: Painter, round: Round, look: Look, pins: [Pin]) {
  draw_worms(painter, round, look)
  wires.draw_chosen(painter, round, look)
  for pin in pins {
    if lump.surface(look.melt).height_of(pin.head) > 0.0 or look.melt == 1.0 {
      holes.draw_head(painter, pin)
    }
  }
}

fn draw_cheese(painter: Painter, pins: [Pin], melt: F64) {
  // The puddle goes with the board, when the player looks from below.
  opacity = if melt == 1.0 { block.board_opacity(painter.lens) } else { 1.0 }
  painter.faded(opacity, () => lump.draw(painter, melt))

  near_pins = pins.filter(pin => pin.is_facing(painter.lens))

  // The holes close up as soon as the sides begin to run.
  painter.faded(1.0 - 8.0 * melt, () => {
    for pin in near_pins { holes.draw_shaft(painter, pin.hole) }
  })
}

// The slice that's on the plate can be hung among the worms, to show where it went through them.
fn draw_worms(painter: Painter, round: Round, look: Look) {
  surface = lump.surface(look.melt)
  dabs = tubes.dabs(round, painter.lens, look).filter(dab => dab.is_above(surface))
  if round.slices.is_empty() or look.melt < 1.0 or look.solidity == 1.0 {
    return tubes.draw(painter, dabs)
  }

  plane = round.slices[look.shown].cut.plane().facing(painter.lens.eye())
  tubes.draw(painter, dabs.filter(dab => not dab.is_above(plane)))
  painter.faded(
    1.0 - look.solidity,
    () => sheet.draw(painter, round, look.shown, look, opacity: 0.7),
  )
  tubes.draw(painter, dabs.filter(dab => dab.is_above(plane)))
}
