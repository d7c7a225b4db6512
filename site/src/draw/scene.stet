// Everything on the stage, from the back to the front.
import ../rules/round { Round }
import ./block
import ./holes { Pin }
import ./painter { Painter }

pub fn draw(painter: Painter, round: Round) {
  pins = holes.pins(round, painter.lens)
  painter.faded(block.board_opacity(painter.lens), () => block.draw_board(painter))
  draw_pins(painter, pins.filter(pin => not pin.is_facing(painter.lens)))
  block.draw_solid(painter)
  facing = pins.filter(pin => pin.is_facing(painter.lens))
  for pin in facing { holes.draw_shaft(painter, pin.hole) }
  draw_pins(painter, facing)
}

fn draw_pins(painter: Painter, pins: [Pin]) {
  for pin in pins { holes.draw_rim(painter, pin) }
  for pin in pins { holes.draw_head(painter, pin) }
}
