// A round, together with the label that it's shown, shared and saved under. The page keeps the two
// in one value, so no handler can get them out of step.
import ./cheese { Exit, Worm }
import ./cut { Cut }
import ./diary { Diary }
import ./entry { Entry }
import ./generator
import ./label { Label }
import ./link
import ./opening { Opening, OvalId }
import ./round { Mark, Round, has_opening }
import ./slice { Slice }

pub type Move =
  | slice(Cut)
  | follow_link(List<Cut>)
  | wire(Opening)
  | mark(OvalId, Worm)
  | pair(Worm, Exit)
  | melt

pub type Serving { pub readonly label: Label, pub readonly round: Round }
  claim identical(@round.cheese, generator.make(@label))
  claim @round.slice_limit == @label.ripeness.slices
  claim every method { @label == old @label }

// Takes up a cheese where the diary left it.
pub fn Serving.open(label: Label, diary: Diary) -> Serving {
  claim result.label == label and result.is_as_saved_in(diary)

  Serving { label, round: diary.entry_for(label).replay(generator.make(label)) }
}

// Takes in the moves that another tab has saved. Returns false if there were none.
pub fn Serving.catch_up(edit self, diary: Diary) -> Bool {
  claim @is_as_saved_in(diary)
  claim if not result { identical(self, old self) }

  entry = diary.entry_for(@label)
  if entry == @entry() { return false }
  @round = entry.replay(@round.cheese)
  true
}

// Whichever round the diary's entry for this label was made from, this is the same round.
spec fn Serving.is_as_saved_in(self, diary: Diary) -> Bool {
  every saved: Serving {
    if diary.entry_for(@label) == saved.entry() { @round.is_same_as(saved.round) }
  }
}

pub fn Serving.entry(self) -> Entry {
  claim result.label == @label and result.describes(@round)

  Entry.of(@label, @round)
}

// Returns false if the move changed nothing, so there's nothing to save.
pub fn Serving.play(edit self, move: Move) -> Bool {
  claim if not result { @round.is_same_as(old @round) }
  claim if old @round.is_melted { identical(self, old self) }
  claim @round.is_melted
    == if move == :melt { @round.pairing.is_complete() } else { old @round.is_melted }

  // Each move is the one that was asked for, and leaves the other kinds alone.
  claim if move is :slice(cut) and (old @round).refusal(cut) is none {
    identical(@round.slices, old @round.slices + [Slice.of(old @round.cheese, cut)])
  } else if move is :follow_link(cuts) and link.fit(cuts, old @round) == :fits {
    if link.can_be_cut(cuts, @round.slice_limit) { has_just(@round, cuts, old @round.slices.size) }
  } else {
    identical(@round.slices, old @round.slices)
  }

  // Whatever a link says, it costs the player none of the slices that they had.
  claim every i, slice in old @round.slices {
    i < @round.slices.size and identical(@round.slices[i], slice)
  }

  claim if move is :wire(from) {
    every opening: Opening {
      is_pushed = opening == from and @round.offers_wires() and has_opening(@round.slices, from)
      @round.wire_starts().has(opening) == (is_pushed or (old @round).wire_starts().has(opening))
    }
  } else {
    @round.wires == old @round.wires
  }

  claim if move is :mark(id, worm) {
    @round.is_melted
      or @round.oval(id) is none
      or @round.marks.has(Mark { id, worm }) != (old @round).marks.has(Mark { id, worm })
  } else {
    @round.marks == old @round.marks
  }

  claim if move is :pair(worm, exit) {
    @round.is_melted
      or (@round.pairing.exit_of(worm) == exit) != ((old @round).pairing.exit_of(worm) == exit)
  } else {
    identical(@round.pairing, old @round.pairing)
  }

  before = @entry()
  match move {
    :slice(cut) => _ = @round.slice(cut)
    :follow_link(cuts) => cut_the_rest(edit @round, cuts)
    :wire(from) => @round.push_wires([from])
    :mark(id, worm) => @round.toggle_mark(id, worm)
    :pair(worm, exit) => @round.toggle_pair(worm, exit)
    :melt => @round.melt()
  }

  @entry() != before
}

// The round has just the slices of these cuts. Its own first ones may differ in an unused Turn.
spec fn has_just(round: Round, cuts: [Cut], own: Size) -> Bool {
  round.slices.size == cuts.size and every i, slice in round.slices {
    if i < own { slice.cut.is_same_slice(cuts[i]) } else { slice.cut == cuts[i] }
  }
}

// Makes those of a link's cuts that the round lacks. If the link doesn't fit, they'd get other
// numbers than the sender's, so the player's slices aren't spent on them.
fn cut_the_rest(edit round: Round, cuts: [Cut]) {
  if link.fit(cuts, round) != :fits { return }
  for next in round.slices.size..cuts.size {
    invariant if link.can_be_cut(cuts, round.slice_limit) {
      has_just(round, cuts[..next], old round.slices.size)
    }

    round.slice(cuts[next])
  }
}
