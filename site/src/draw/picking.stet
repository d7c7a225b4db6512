// Finds what the pointer is on.
import ../rules/cube { Face }
import ../rules/opening { HoleName, Opening, OvalId }
import ../rules/outline { Spot }
import ../rules/round { Round }
import ../rules/space { place_of }
import ./block
import ./camera { Lens }
import ./flat/ground
import ./flat/layout { Layout }
import ./holes
import ./knife
import ./look { Look }
import ./patch { Patch }

// A finger may miss by this many pixels.
const slack = 8.0

// Which opening a spot on the flat slice means. A sign comes before the oval that it covers, and a
// miss goes to whichever is nearest.
pub fn opening_on_plate(spot: Spot, layout: Layout, round: Round) -> Opening? {
  signs =
    layout.signs.map(sign => (sign.opening, (sign.disc.middle - spot).length() - sign.disc.radius))

  // A sign's outline reaches a little beyond its disc.
  if nearest(signs, ground.wall / 2.0) is some(opening) { return opening }
  on_plate = round.oval_ids().filter(id => id.slice == layout.shown)
  ovals = on_plate.map(id => (Opening.oval(id), gap_to_oval(spot, layout.lens, round, id)))
  nearest(ovals + signs, slack)
}

// Of things and their gaps, the nearest that's within reach. On a tie, the earliest wins.
fn nearest<T: Copy + Owned>(gaps: [(T, F64)], reach: F64) -> T? {
  (thing, gap) = try gaps.min_by(((_, gap)) => gap)
  if gap < reach { thing } else { none }
}

// It's zero anywhere inside the oval.
fn gap_to_oval(spot: Spot, lens: Lens, round: Round, id: OvalId) -> F64 {
  max(Patch.of(round.slices[id.slice].ovals[id.oval].edge, lens).gap_to(spot), 0.0)
}

// What a spot on the stage means.
pub type Target = grip | opening(Opening) | nothing

pub fn target_at(spot: Spot, lens: Lens, round: Round, look: Look) -> Target {
  if look.knife is some(cut)
      and (knife.grip(cut, lens) - spot).length() <= knife.grip_radius + slack {
    return :grip
  }

  if pin_at(spot, lens, round, look) is some(name) { return :opening(:hole(name)) }
  if look.solidity > 0.5 { return :nothing }
  seen = round.oval_ids().filter(id => look.hangs(round, id.slice) or look.rings(:oval(id)))
  shown_first = seen.sorted_by(id => id.slice != look.shown)
  gaps = shown_first.map(id => (Target.opening(:oval(id)), gap_to_oval(spot, lens, round, id)))
  nearest(gaps, slack) else :nothing
}

// In the frame, every pin's head can be tapped. A solid cheese covers some of those on its far
// side, but the holes on its near side can be tapped too.
fn pin_at(spot: Spot, lens: Lens, round: Round, look: Look) -> HoleName? {
  is_solid = look.solidity > 0.5 and not round.is_melted
  is_on_cheese = is_solid and Face.all.any(face => Patch.of(block.corners(face), lens).holds(spot))
  for pin in holes.pins(round, lens, look).reversed() {
    if is_on_cheese and not pin.is_facing(lens) { continue }
    reach = pin.radius(lens) + 3.0
    is_on_head = (lens.project(pin.head) - spot).length() <= reach
    is_on_hole = (lens.project(place_of(pin.hole.middle())) - spot).length() <= reach
    if is_on_head or (is_solid and pin.is_facing(lens) and is_on_hole) { return pin.name }
  }

  none
}
