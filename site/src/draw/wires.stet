// The wires, and the rings round the openings that the player has in mind. A wire is drawn straight
// from one opening to another, so it says nothing of the tunnel between them.
import ../rules/opening { Opening }
import ../rules/round { Round }
import ../rules/space { Vector, place_of }
import ../rules/wire { Wire }
import ./colors
import ./holes
import ./look { Look }
import ./painter { Painter }
import ./sheet

// These go over the slices, so that none is lost behind one.
pub fn draw_all(painter: Painter, round: Round, look: Look) {
  // A ringed oval hangs by itself if its slice is left out.
  for id in round.oval_ids() {
    if look.rings(:oval(id)) and not look.hangs(round, id.slice) {
      sheet.draw_oval(painter, round, id, look, 1.0)
    }
  }

  if not look.is_nearby_only {
    for wire in round.wires { draw(painter, round, wire, 1.25) }
  }

  draw_chosen(painter, round, look)
}

pub fn draw_chosen(painter: Painter, round: Round, look: Look) {
  for opening in round.openings().filter(opening => look.rings(opening)) {
    draw_ring(painter, edge(round, opening), opening, look)
  }

  if look.wire is some(wire) { draw(painter, round, wire, 3.0) }
}

// Unlike a thread, it's dashed, and has a bead at each end.
fn draw(painter: Painter, round: Round, wire: Wire, width: F64) {
  for find in wire.finds {
    painter.line([middle(round, wire.from), middle(round, find)], colors.ink, width + 2.5)
    painter.dashed([5.0, 7.0], () => painter.stroke_path(colors.wire, width))
  }

  for opening in wire.openings() {
    painter.dot(painter.lens.project(middle(round, opening)), width + 1.5, colors.wire)
    painter.stroke_path(colors.ink, 1.0)
  }
}

// The ring is whole where a wire starts, and dashed round a find.
pub fn draw_ring(painter: Painter, shape: [Vector], opening: Opening, look: Look) {
  if not look.rings(opening) { return }
  painter.outline(shape, colors.ink, 5.5)
  if look.picked == opening or look.wire?.from == opening {
    painter.stroke_path(colors.wire, 2.5)
  } else {
    painter.dashed([3.0, 6.0], () => painter.stroke_path(colors.wire, 2.5))
  }
}

fn middle(round: Round, opening: Opening) -> Vector {
  match opening {
    :hole(name) => place_of(round.hole(name).middle())
    :oval(id) => round.slices[id.slice].ovals[id.oval].middle
  }
}

fn edge(round: Round, opening: Opening) -> List<Vector> {
  match opening {
    :hole(name) => holes.rim(round.hole(name), 0)
    :oval(id) => round.slices[id.slice].ovals[id.oval].edge
  }
}
