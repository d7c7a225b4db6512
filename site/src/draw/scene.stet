// Everything on the stage, from the back to the front.
import ../rules/round { Round }
import ./block
import ./frame
import ./holes { Pin }
import ./knife
import ./look { Look }
import ./painter { Painter }
import ./sheet
import ./truth
import ./wires

pub fn draw(painter: Painter, round: Round, look: Look) {
  painter.faded(block.board_opacity(painter.lens), () => block.draw_board(painter))
  if look.melt > 0.0 { truth.draw(painter, round, look) } else { draw_puzzle(painter, round, look) }
}

fn draw_puzzle(painter: Painter, round: Round, look: Look) {
  pins = holes.pins(round, painter.lens, look)
  near_pins = pins.filter(pin => pin.is_facing(painter.lens))
  far_pins = pins.filter(pin => not pin.is_facing(painter.lens))

  frame.draw_far_side(painter)
  painter.faded(0.45 + 0.55 * look.solidity, () => draw_pins(painter, far_pins))
  if look.solidity < 1.0 { draw_inside(painter, round, look, far_pins) }
  painter.faded(look.solidity, () => draw_outside(painter, near_pins))
  if look.knife is some(cut) { knife.draw_line(painter, cut) }
  draw_pins(painter, near_pins)
  if look.knife is some(cut) { knife.draw_grip(painter, cut) }
}

fn draw_inside(painter: Painter, round: Round, look: Look, far_pins: [Pin]) {
  frame.draw_contents(painter, round, look)
  wires.draw_all(painter, round, look)

  // A pin that's behind a slice shows through it, and more strongly if wires may cross its letter.
  painter.faded(if round.wires.is_empty() { 0.5 } else { 0.85 }, () => draw_pins(painter, far_pins))
  frame.draw_near_edges(painter)
  if look.pointed is some(id) { sheet.draw_needles(painter, round, id) }
}

fn draw_outside(painter: Painter, near_pins: [Pin]) {
  block.draw_solid(painter)
  for pin in near_pins { holes.draw_shaft(painter, pin.hole) }
}

fn draw_pins(painter: Painter, pins: [Pin]) {
  for pin in pins { holes.draw_rim(painter, pin) }
  for pin in pins { holes.draw_head(painter, pin) }
}
