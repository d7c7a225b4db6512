// One game, from the whole cheese to the melted one.
import json { Json }
import ./cheese { Cheese, Exit, Worm, worm_count }
import ./cut { Cut }
import ./pairing { Pairing }
import ./slice { Oval, Slice }
import ./space { nearest_point }

pub type Refusal = melted | out_of_slices | already_cut

// An oval, by its slice's place in the round and its own place in the slice.
pub data OvalId { slice: Size, oval: Size }
pub OvalId is Json

// The player's guess that an oval is part of a worm's tunnel.
pub data Mark { id: OvalId, worm: Worm }
pub Mark is Json

pub type Round {
  pub readonly cheese: Cheese,
  pub readonly slice_limit: Size,
  pub readonly slices: List<Slice> = [],
  pub readonly marks: List<Mark> = [],
  pub readonly pairing: Pairing = Pairing(),
  pub readonly is_melted: Bool = false,
}
  claim @slices.size <= @slice_limit
  // The truth is never shown until every entrance has an exit.
  claim if @is_melted {
    every worm: Worm { @pairing.exit_of(worm) is not none }
  }

pub fn Round.new(take cheese: Cheese, slice_limit: Size) -> Round { Round { cheese, slice_limit } }

pub fn Round.slices_left(self) -> Size { @slice_limit - @slices.size }

// Why this cut can't be made, or none if it can.
pub fn Round.refusal(self, cut: Cut) -> Refusal? {
  if @is_melted { return :melted }
  if @slices_left() == 0 { return :out_of_slices }
  if @slices.any(slice => slice.cut.is_same_plane(cut)) { return :already_cut }
  none
}

// Returns false if the cut is refused.
pub fn Round.slice(edit self, cut: Cut) -> ignorable Bool {
  // Slicing changes nothing but the slices, and a new one depends only on the cheese and the cut.
  claim identical(self, Round { ..old self, slices: @slices })
  claim result == (old @refusal(cut) is none)
  claim if result {
    identical(@slices, old @slices + [Slice.of(old @cheese, cut)])
  }

  claim if not result { identical(self, old self) }

  if @refusal(cut) is not none { return false }
  @slices.push(Slice.of(@cheese, cut))
  true
}

pub fn Round.toggle_pair(edit self, worm: Worm, exit: Exit) {
  claim identical(@cheese, old @cheese) and identical(@slices, old @slices)
  claim if old @is_melted { identical(self, old self) }

  if not @is_melted { @pairing.toggle(worm, exit) }
}

pub fn Round.mark_on(self, id: OvalId) -> Worm? { @marks.first_where(mark => mark.id == id)?.worm }

// Marks an oval as this worm's, in place of any other. If it's this worm's already, it's wiped.
pub fn Round.toggle_mark(edit self, id: OvalId, worm: Worm) {
  claim identical(self, Round { ..old self, marks: @marks })
  claim if old @is_melted { identical(self, old self) }

  if @is_melted or @oval(id) is none { return }
  was_marked = @mark_on(id) == worm
  @marks.retain(mark => mark.id != id)
  if not was_marked { @marks.push(Mark { id, worm }) }
}

pub fn Round.melt(edit self) {
  claim identical(@cheese, old @cheese) and identical(@pairing, old @pairing)
  claim @is_melted == @pairing.is_complete()

  if @pairing.is_complete() { @is_melted = true }
}

pub fn Round.is_right(self, worm: Worm) -> Bool { @pairing.exit_of(worm) == @cheese.exit_of(worm) }

pub fn Round.score(self) -> Size {
  claim result <= worm_count
  claim (result == worm_count)
    == every worm: Worm { @pairing.exit_of(worm) == @cheese.exit_of(worm) }

  Worm.all.count(worm => @is_right(worm))
}

pub fn Round.oval(self, id: OvalId) -> read Oval? { (try @slices.get(id.slice)).ovals.get(id.oval) }

// Whose tunnel an oval really is. It's none until the cheese has melted.
pub fn Round.true_worm(self, id: OvalId) -> Worm? {
  claim @is_melted or result is none

  if not @is_melted { return none }
  @cheese.worm_nearest(nearest_point((try @oval(id)).middle))
}
