// Finds what the pointer is on.
import ../rules/cube { Face }
import ../rules/opening { HoleName, Opening }
import ../rules/outline { Spot }
import ../rules/round { OvalId, Round }
import ../rules/space { Vector, place_of }
import ./block
import ./camera { Lens }
import ./flat { Layout }
import ./holes
import ./knife
import ./look { Look }

// A finger may miss by this many pixels.
const slack = 8.0

// Which opening a spot on the flat slice means.
pub fn opening_on_plate(spot: Spot, layout: Layout, round: Round) -> Opening? {
  on_plate = round.oval_ids().filter(id => id.slice == layout.shown)
  :oval(try oval_at(spot, layout.lens, round, on_plate))
}

// Which of these ovals is under a spot. On a tie, the earliest wins.
fn oval_at(spot: Spot, lens: Lens, round: Round, ovals: [OvalId]) -> OvalId? {
  var best: OvalId? = none, least_gap = slack
  for id in ovals {
    gap = gap_to(round.slices[id.slice].ovals[id.oval].edge, spot, lens)
    if gap < least_gap { (best, least_gap) = (some(id), gap) }
  }

  best
}

// It's zero inside the shape, where a line from the spot to the right crosses its edge an odd
// number of times.
fn gap_to(shape: [Vector], spot: Spot, lens: Lens) -> F64 {
  edge = shape.map(place => lens.project(place) - spot)
  var is_inside = false, gap = F64.infinity()
  for i, a in edge {
    b = edge[(i + 1) % edge.size]
    if (a.y > 0.0) != (b.y > 0.0) and a.mix(b, a.y / (a.y - b.y)).x > 0.0 {
      is_inside = not is_inside
    }

    gap = min(gap, a.length())
  }

  if is_inside { 0.0 } else { gap }
}

pub type Target = grip | hole(HoleName) | oval(OvalId) | nothing

pub fn target_at(spot: Spot, lens: Lens, round: Round, look: Look) -> Target {
  if look.knife is some(cut)
      and (knife.grip(cut, lens) - spot).length() <= knife.grip_radius + slack {
    return :grip
  }

  if pin_at(spot, lens, round, look) is some(name) { return :hole(name) }
  if look.solidity > 0.5 { return :nothing }
  seen = round.oval_ids().filter(id => look.hangs(round, id.slice) or look.rings(:oval(id)))
  shown_first = seen.sorted_by(id => id.slice != look.shown)
  :oval(oval_at(spot, lens, round, shown_first) else return :nothing)
}

// In the frame, every pin's head can be tapped. A solid cheese covers some of those on its far
// side, but the holes on its near side can be tapped too.
fn pin_at(spot: Spot, lens: Lens, round: Round, look: Look) -> HoleName? {
  is_solid = look.solidity > 0.5 and not round.is_melted
  is_on_cheese = is_solid and Face.all.any(face => gap_to(block.corners(face), spot, lens) == 0.0)
  for pin in holes.pins(round, lens, look).reversed() {
    if is_on_cheese and not pin.is_facing(lens) { continue }
    reach = pin.radius(lens) + 3.0
    is_on_head = (lens.project(pin.head) - spot).length() <= reach
    is_on_hole = (lens.project(place_of(pin.hole.middle())) - spot).length() <= reach
    if is_on_head or (is_solid and pin.is_facing(lens) and is_on_hole) { return pin.name }
  }

  none
}
