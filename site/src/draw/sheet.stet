// One slice, as a thin sheet of cheese.
import ../rules/round { Round }
import ./block
import ./colors
import ./painter { Painter }

// A faint slice can be seen through, but its ovals stay clear enough to follow.
pub fn draw(painter: Painter, round: Round, index: Size, is_faint: Bool) {
  slice = round.slices[index]
  opacity = if is_faint { 0.16 } else { 0.9 }
  by_light = slice.edge.sorted_by(corner => corner.dot(block.toward_light(painter.lens)))
  dimmest = (by_light[0], colors.cheese_lit.mix(colors.cheese_shaded, 0.5).faded(opacity))
  brightest = (by_light[by_light.size - 1], colors.cheese_lit.faded(opacity))
  painter.fill_blend(slice.edge, dimmest, brightest)
  painter.outline(slice.edge, colors.cheese_shaded.faded(if is_faint { 0.7 } else { 1.0 }), 1.5)
  for oval in slice.ovals {
    painter.fill(oval.edge, colors.hollow.faded(if is_faint { 0.6 } else { 1.0 }))
    painter.outline(oval.edge, colors.cheese_shaded, 1.5)
  }
}
