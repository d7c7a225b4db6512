// One slice, as a thin sheet of cheese.
import ../rules/opening { OvalId }
import ../rules/reading { Reading }
import ../rules/round { Round }
import ../rules/slice { Slice }
import ./block
import ./colors
import ./look { Look }
import ./painter { Painter }

const needle_length = 380.0

// However faint the cheese is, its edges and its ovals stay clear enough to follow.
pub fn draw(painter: Painter, round: Round, index: Size, look: Look, opacity: F64 = 1.0) {
  slice = round.slices[index]
  draw_cheese(painter, slice, opacity)
  for oval in 0..slice.ovals.size {
    draw_oval(painter, round, OvalId { slice: index, oval }, look, opacity)
  }
}

pub fn draw_oval(painter: Painter, round: Round, id: OvalId, look: Look, opacity: F64) {
  oval = round.slices[id.slice].ovals[id.oval]
  if look.worm_of(round, id) is some(worm) {
    painter.fill(oval.edge, colors.of_worm(worm).faded(min(0.5 + opacity, 1.0)))
    painter.outline(oval.edge, colors.hollow, 1.5)
  } else if id.slice != look.shown {
    // If this were dark too, it would seem to belong to the shown slice wherever they overlap.
    painter.fill(oval.edge, colors.hollow.faded(0.22))
    painter.outline(oval.edge, colors.cheese_lit, 1.5)
  } else {
    painter.fill(oval.edge, colors.hollow)
    painter.outline(oval.edge, colors.cheese_shaded, 1.5)
  }

  if look.pointed == id { painter.outline(oval.edge, colors.cream, 3.0) }
}

fn draw_cheese(painter: Painter, slice: Slice, opacity: F64) {
  // Thin yellow looks green against the dark, so a fainter slice is more orange.
  color = colors.cheese_shaded.mix(colors.cheese_lit, opacity)
  by_light = slice.edge.sorted_by(corner => corner.dot(block.toward_light(painter.lens)))
  dimmest = (by_light[0], color.mix(colors.cheese_shaded, 0.45).faded(opacity))
  brightest = (by_light[by_light.size - 1], color.faded(opacity))
  painter.fill_blend(slice.edge, dimmest, brightest)
  painter.outline(slice.edge, colors.cheese_shaded, 2.0)
}

// Two needles through an oval, for the two ways that its tunnel could be leaning.
pub fn draw_needles(painter: Painter, round: Round, id: OvalId) {
  oval = round.oval(id) else return
  normal = round.slices[id.slice].cut.plane().normal
  :crossing(slant) = Reading.of(oval, normal) else return
  for direction in slant.directions(normal) {
    near = direction * needle_length.copysign(painter.lens.nearness(normal))
    painter.line([oval.middle, oval.middle - near], colors.ink.faded(0.4), 4.0)
    painter.line([oval.middle, oval.middle - near], colors.cream.faded(0.5), 2.0)
    painter.line([oval.middle, oval.middle + near], colors.ink, 5.0)
    painter.line([oval.middle, oval.middle + near], colors.cream, 2.5)
  }
}
