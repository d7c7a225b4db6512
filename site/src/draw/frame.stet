// The cube as a frame, with the slices hanging in it.
import ../rules/cheese { Worm }
import ../rules/cube { Face }
import ../rules/cut { Cut }
import ../rules/plane { Plane }
import ../rules/round { Round }
import ../rules/slice { Slice }
import ../rules/space { Vector, half }
import ../rules/thread
import ./block
import ./colors
import ./knife
import ./layers { Piece }
import ./look { Look }
import ./painter { Painter }
import ./sheet

type Part = slice(Size) | knife(Cut) | thread(Worm)

pub fn draw_far_side(painter: Painter) {
  for face in Face.all.filter(face => not painter.lens.sees(face)) {
    painter.fill(block.corners(face), colors.ink.faded(0.45))
  }

  draw_far_edges(painter)
}

pub fn draw_far_edges(painter: Painter) {
  for face in Face.all.filter(face => not painter.lens.sees(face)) {
    painter.outline(block.corners(face), colors.cheese_lit.faded(0.16), 1.0)
  }
}

pub fn draw_near_edges(painter: Painter) {
  for face in Face.all.filter(face => painter.lens.sees(face)) {
    painter.outline(block.corners(face), colors.cheese_lit.faded(0.4), 1.25)
  }
}

pub fn draw_contents(painter: Painter, round: Round, look: Look) {
  var planes = round.slices.map(slice => slice.cut.plane())
  var pieces = List<Piece<Part>>()
  for i, slice in round.slices {
    if not look.hangs(round, i) { continue }
    sweep = if i == round.slices.size - 1 { look.sweep } else { 1.0 }
    pieces.push(Piece { of: :slice(i), shape: part_cut(slice, sweep) })
  }

  for worm in Worm.all {
    if look.is_nearby_only and look.worm != worm { continue }
    curve = thread.curve(thread.stops(round, worm))
    for i in 1..curve.size {
      pieces.push(Piece { of: :thread(worm), shape: curve[i - 1..i + 1] })
    }
  }

  // On top of a slice, the knife's plane would only discolor it.
  if look.knife is some(cut) and round.refusal(cut) is none {
    planes.push(cut.plane())
    pieces.push(Piece { of: :knife(cut), shape: cut.plane().section() })
  }

  for piece in layers.back_to_front(pieces, planes, painter.lens.eye()) {
    draw_piece(painter, piece, round, look)
  }
}

fn draw_piece(painter: Painter, piece: Piece<Part>, round: Round, look: Look) {
  match piece.of {
    :slice(i) => {
      opacity = if i == look.shown { 0.8 } else { 0.16 }
      painter.within(piece.shape, () => sheet.draw(painter, round, i, look, opacity: opacity))
    }
    :knife(cut) => painter.within(piece.shape, () => knife.draw_plane(painter, cut))
    :thread(worm) =>
      painter.line(piece.shape, colors.of_worm(worm), if look.worm == worm { 5.0 } else { 2.5 })
  }
}

// The part of a slice that the knife has passed.
fn part_cut(slice: Slice, sweep: F64) -> List<Vector> {
  reach = half * 3.0.sqrt()
  Plane { normal: slice.cut.bearing().right, offset: reach * (2.0 * sweep - 1.0) }.trim(slice.edge)
}
