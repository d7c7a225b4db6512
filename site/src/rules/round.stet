// One game, from the whole cheese to the melted one.
import json { Json }
import ./cheese { Cheese, Exit, Worm, worm_count }
import ./cube { Hole }
import ./cut { Cut }
import ./opening { HoleName, Opening, OvalId }
import ./pairing { Pairing }
import ./slice { Oval, Slice }
import ./space { nearest_point }
import ./survey { Survey }
import ./tunnel { Tunnel }
import ./wire { Wire }

pub type Refusal = melted | out_of_slices | already_cut

// The player's guess that an oval is part of a worm's tunnel.
pub data Mark { id: OvalId, worm: Worm }
pub Mark is Json

pub type Round {
  // This has the answer in it, so the page's state, drawing and views can't read it.
  internal readonly cheese: Cheese,
  pub readonly slice_limit: Size,
  pub readonly slices: List<Slice> = [],
  pub readonly wires: List<Wire> = [],
  pub readonly marks: List<Mark> = [],
  pub readonly pairing: Pairing = Pairing(),
  pub readonly is_melted: Bool = false,
}
  claim @slices.size <= @slice_limit
  // The truth is never shown until every entrance has an exit.
  claim if @is_melted {
    every worm: Worm { @pairing.exit_of(worm) is not none }
  }
  // Each slice is what its cut shows of this cheese, and no plane is cut twice.
  claim every slice in @slices { identical(slice, Slice.of(@cheese, slice.cut)) }
  claim every later in 0..@slices.size {
    every earlier in 0..later { not @slices[earlier].cut.is_same_plane(@slices[later].cut) }
  }
  claim marks_fit(@marks, @slices)
  // Wires come after the last slice. Each depends only on the cheese, the slices and its opening,
  // and no opening is paid for twice.
  claim @wires.is_empty() or @slices.size == @slice_limit
  claim every wire in @wires { Survey.of(@cheese, @slices).wire_from(wire.from) == wire }
  claim every later, wire in @wires {
    has_opening(@slices, wire.from)
      and every earlier in 0..later { @wires[earlier].from != wire.from }
  }
  // Only the player's own choice spends a wire, and nothing takes one back.
  claim every method except [push_wires] { @wires == old @wires }
  claim every method {
    every i, wire in old @wires { i < @wires.size and @wires[i] == wire }
  }
  // No move changes the tunnels, the limit or a slice that has been cut.
  claim every method {
    identical(@cheese, old @cheese) and @slice_limit == old @slice_limit
  }
  claim every method {
    every i, slice in old @slices { i < @slices.size and identical(@slices[i], slice) }
  }
  // Only the player's own choice melts the cheese, and after that nothing changes at all.
  claim every method except [melt] { @is_melted == old @is_melted }
  claim every method {
    if old @is_melted { identical(self, old self) }
  }

// Each mark is on an oval that's there, and no oval has two.
pub spec fn marks_fit(marks: [Mark], slices: [Slice]) -> Bool {
  every later, mark in marks {
    has_oval(slices, mark.id) and every earlier in 0..later { marks[earlier].id != mark.id }
  }
}

spec fn has_oval(slices: [Slice], id: OvalId) -> Bool {
  id.slice < slices.size and id.oval < slices[id.slice].ovals.size
}

pub spec fn has_opening(slices: [Slice], opening: Opening) -> Bool {
  if opening is :oval(id) { has_oval(slices, id) } else { true }
}

// Each of these openings is there, and none comes twice.
pub spec fn starts_fit(starts: [Opening], slices: [Slice]) -> Bool {
  every later, from in starts {
    has_opening(slices, from) and every earlier in 0..later { starts[earlier] != from }
  }
}

// Two rounds differ at most in the order that their pairs were made in, which nothing shows.
pub spec fn Round.is_same_as(self, other: Round) -> Bool {
  identical(@cheese, other.cheese)
    and @slice_limit == other.slice_limit
    and identical(@slices, other.slices)
    and @wires == other.wires
    and @marks == other.marks
    and (every worm: Worm { @pairing.exit_of(worm) == other.pairing.exit_of(worm) })
    and @is_melted == other.is_melted
}

pub fn Round.new(take cheese: Cheese, slice_limit: Size) -> Round {
  claim identical(result.cheese, old cheese) and result.slice_limit == slice_limit
  claim result.slices.is_empty()
    and result.wires.is_empty()
    and result.marks.is_empty()
    and not result.is_melted
  claim every worm: Worm { result.pairing.exit_of(worm) is none }

  Round { cheese, slice_limit }
}

pub fn Round.slices_left(self) -> Size { @slice_limit - @slices.size }

// Why this cut can't be made, or none if it can.
pub fn Round.refusal(self, cut: Cut) -> Refusal? {
  spec is_new = every slice in @slices { not slice.cut.is_same_plane(cut) }
  claim (result is none) == (not @is_melted and @slices.size < @slice_limit and is_new)

  if @is_melted { return :melted }
  if @slices_left() == 0 { return :out_of_slices }
  if @slices.any(slice => slice.cut.is_same_plane(cut)) { return :already_cut }
  none
}

// Returns false if the cut is refused.
pub fn Round.slice(edit self, cut: Cut) -> ignorable Bool {
  // Slicing changes nothing but the slices, and a new one depends only on the cheese and the cut.
  claim identical(self, Round { ..old self, slices: @slices })
  claim result == (old @refusal(cut) is none)
  claim if result {
    identical(@slices, old @slices + [Slice.of(old @cheese, cut)])
  }

  claim if not result { identical(self, old self) }

  if @refusal(cut) is not none { return false }
  @slices.push(Slice.of(@cheese, cut))
  true
}

pub fn Round.offers_wires(self) -> Bool { @slices_left() == 0 and not @is_melted }

pub fn Round.wire_starts(self) -> List<Opening> { @wires.map(wire => wire.from) }

pub fn Round.wire_from(self, opening: Opening) -> read Wire? {
  @wires.first_where(wire => wire.from == opening)
}

// Pushes a wire from each of these openings that's there and has none yet. It takes several because
// a survey costs as much as cutting every slice again.
pub fn Round.push_wires(edit self, openings: [Opening]) {
  claim identical(self, Round { ..old self, wires: @wires })
  spec is_offered = old @slices.size == old @slice_limit and not old @is_melted
  claim every from: Opening {
    is_asked_for = is_offered and openings.has(from) and has_opening(@slices, from)
    @wire_starts().has(from) == (is_asked_for or (old self).wire_starts().has(from))
  }

  claim if is_offered and old @wires.is_empty() and starts_fit(openings, @slices) {
    @wire_starts() == openings
  }

  if not @offers_wires() or openings.is_empty() { return }
  survey = Survey.of(@cheese, @slices)
  prove every opening: Opening {
    survey.passages.has(opening) == has_opening(@slices, opening)
  }

  for done, from in openings {
    invariant every opening: Opening {
      is_done = openings[..done].has(opening) and has_opening(@slices, opening)
      @wire_starts().has(opening) == (is_done or (old self).wire_starts().has(opening))
    }

    invariant if old @wires.is_empty() and starts_fit(openings, @slices) {
      @wire_starts() == openings[..done]
    }

    if @wire_from(from) is none and survey.wire_from(from) is some(wire) { @wires.push(wire) }
  }
}

// Gives the exit to this worm and takes it from any other, or takes it back if the worm had it.
pub fn Round.toggle_pair(edit self, worm: Worm, exit: Exit) {
  claim identical(self, Round { ..old self, pairing: @pairing })
  claim if not @is_melted {
    @pairing.exit_of(worm) == if old @pairing.exit_of(worm) == exit { none } else { some(exit) }
  }

  claim every other: Worm {
    had = (old @pairing).exit_of(other)
    @is_melted or other == worm or @pairing.exit_of(other) == if had == exit { none } else { had }
  }

  if not @is_melted { @pairing.toggle(worm, exit) }
}

pub fn Round.mark_on(self, id: OvalId) -> Worm? { @marks.first_where(mark => mark.id == id)?.worm }

// Marks an oval as this worm's, in place of any other. If it's this worm's already, it's wiped.
pub fn Round.toggle_mark(edit self, id: OvalId, worm: Worm) {
  claim identical(self, Round { ..old self, marks: @marks })
  claim if not @is_melted and has_oval(@slices, id) {
    @marks.has(Mark { id, worm }) != old @marks.has(Mark { id, worm })
  }

  claim every mark in @marks { mark == Mark { id, worm } or (old @marks).has(mark) }
  claim @marks.filter(mark => mark.id != id) == (old @marks).filter(mark => mark.id != id)

  if @is_melted or @oval(id) is none { return }
  was_marked = @mark_on(id) == worm
  @marks.retain(mark => mark.id != id)
  if not was_marked { @marks.push(Mark { id, worm }) }
}

pub fn Round.melt(edit self) {
  claim identical(self, Round { ..old self, is_melted: @is_melted })
  claim @is_melted == every worm: Worm { @pairing.exit_of(worm) is not none }

  if @pairing.is_complete() { @is_melted = true }
}

pub fn Round.oval(self, id: OvalId) -> read Oval? { (try @slices.get(id.slice)).ovals.get(id.oval) }

pub fn Round.openings(self) -> List<Opening> {
  Worm.all.map(worm => Opening.hole(:entrance(worm)))
    + List.filled_by(worm_count, i => Opening.hole(:exit(i + 1)))
    + @oval_ids().map(id => Opening.oval(id))
}

pub fn Round.oval_ids(self) -> List<OvalId> {
  var all = List<OvalId>()
  for index, slice in @slices {
    for oval in 0..slice.ovals.size { all.push(OvalId { slice: index, oval }) }
  }

  all
}

// The holes can be seen from the start. An entrance is found by its letter and an exit by its
// number, so neither says which leads to which.
pub fn Round.entrance_hole(self, worm: Worm) -> Hole {
  claim @cheese.tunnel(worm).bites.first() == result.middle()

  @cheese.tunnel(worm).entrance
}

pub fn Round.exit_hole(self, exit: Exit) -> Hole {
  claim every worm: Worm {
    @cheese.exit_of(worm) != exit or result == @cheese.tunnel(worm).exit
  }

  @cheese.exit_hole(exit)
}

pub fn Round.hole(self, name: HoleName) -> Hole {
  match name {
    :entrance(worm) => @entrance_hole(worm)
    :exit(exit) => @exit_hole(exit)
  }
}

// This and the rest of the truth are none until the cheese has melted.
pub fn Round.true_tunnel(self, worm: Worm) -> read Tunnel? {
  claim if @is_melted { result == @cheese.tunnel(worm) } else { result is none }

  if not @is_melted { return none }
  @cheese.tunnel(worm)
}

pub fn Round.true_exit(self, worm: Worm) -> Exit? {
  claim if @is_melted { result == @cheese.exit_of(worm) } else { result is none }

  if not @is_melted { return none }
  @cheese.exit_of(worm)
}

pub fn Round.true_worm_leaving(self, exit: Exit) -> Worm? {
  claim every worm: Worm {
    (result == worm) == (@is_melted and @cheese.exit_of(worm) == exit)
  }

  Worm.all.first_where(worm => @true_exit(worm) == exit)
}

// Whose tunnel an oval really is.
pub fn Round.true_worm(self, id: OvalId) -> Worm? {
  claim (result is not none) == (@is_melted and has_oval(@slices, id))

  if not @is_melted { return none }
  @cheese.worm_nearest(nearest_point((try @oval(id)).middle))
}

pub fn Round.is_right(self, worm: Worm) -> Bool {
  claim result == (@is_melted and @pairing.exit_of(worm) == @cheese.exit_of(worm))

  @true_exit(worm) is some(exit) and @pairing.exit_of(worm) == exit
}

pub fn Round.score(self) -> Size? {
  spec right = Worm.all.count(worm => @pairing.exit_of(worm) == @cheese.exit_of(worm))
  claim (result is not none) == @is_melted
  claim if result is some(points) { points == right and points <= worm_count }
  claim (result == worm_count)
    == (@is_melted and every worm: Worm { @pairing.exit_of(worm) == @cheese.exit_of(worm) })

  if not @is_melted { return none }
  Worm.all.count(worm => @is_right(worm))
}
