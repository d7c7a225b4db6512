// The stage once the cheese is melted.
import ../rules/round { Round }
import ./frame
import ./holes
import ./look { Look }
import ./painter { Painter }
import ./sheet
import ./tubes

pub fn draw(painter: Painter, round: Round, look: Look) {
  frame.draw_far_edges(painter)
  draw_worms(painter, round, look)
  painter.faded(0.5, () => frame.draw_near_edges(painter))
  for pin in holes.pins(round, painter.lens, look) { holes.draw_head(painter, pin) }
}

// The slice that's on the plate can be hung among the worms, to show where it went through them.
fn draw_worms(painter: Painter, round: Round, look: Look) {
  dabs = tubes.dabs(round, painter.lens, look.worm)
  slice = round.slices.get(look.shown) else return tubes.draw(painter, dabs)
  if look.solidity == 1.0 { return tubes.draw(painter, dabs) }
  plane = slice.cut.plane().facing(painter.lens.eye())
  tubes.draw(painter, dabs.filter(dab => not dab.is_above(plane)))
  painter.faded(
    1.0 - look.solidity,
    () => sheet.draw(painter, round, look.shown, look, opacity: 0.7),
  )
  tubes.draw(painter, dabs.filter(dab => dab.is_above(plane)))
}
