// What's saved of each round. Only the player's moves are kept, and they're played again through
// a Round's own methods, so no saved text can make a round that breaks the rules.
import json { Json }
import ./cheese { Cheese, Exit, Worm, worm_count }
import ./cut { Cut }
import ./label { Label, Ripeness, last_number }
import ./opening { Opening }
import ./pairing { Pairing }
import ./round { Mark, Round, marks_fit }

pub data Pair { worm: Worm, exit: Exit }
pub Pair is Json

// There's no score until the cheese has been melted.
pub data Entry {
  label: Label,
  cuts: List<Cut> = [],
  wires: List<Opening> = [],
  marks: List<Mark> = [],
  pairs: List<Pair> = [],
  score: Size? = none,
}

pub Entry is Json

// This entry has all the moves of that round, and no others.
pub spec fn Entry.describes(self, round: Round) -> Bool {
  @label.ripeness.slices == round.slice_limit
    and @cuts == round.slices.map(slice => slice.cut)
    and @wires == round.wire_starts()
    and @marks == round.marks
    and are_one_to_one(@pairs)
    and lists_pairing(@pairs, round.pairing)
    and (@score is not none) == round.is_melted
}

spec fn lists_pairing(pairs: [Pair], pairing: Pairing) -> Bool {
  every worm: Worm {
    every exit: Exit {
      pairs.has(Pair { worm, exit }) == (pairing.exit_of(worm) == exit)
    }
  }
}

fn are_one_to_one(pairs: [Pair]) -> Bool {
  every later, pair in pairs {
    every earlier in 0..later {
      pairs[earlier].worm != pair.worm and pairs[earlier].exit != pair.exit
    }
  }
}

// A damaged entry may have a score without an exit for every worm, and comes back unmelted.
pub fn Entry.is_melted(self) -> Bool {
  @score is not none
    and are_one_to_one(@pairs)
    and Worm.all.all(worm => @pairs.any(pair => pair.worm == worm))
}

pub fn Entry.of(label: Label, round: Round) -> Entry {
  claim result.label == label
  claim if round.slice_limit == label.ripeness.slices { result.describes(round) }
  claim result.score == round.score() and result.is_melted() == round.is_melted

  Entry {
    label,
    cuts: round.slices.map(slice => slice.cut),
    wires: round.wire_starts(),
    marks: round.marks,
    pairs: Worm.all.filter_map(worm => round.pairing.exit_of(worm)
      .map(exit => Pair { worm, exit })),
    score: round.score(),
  }
}

// The cheese has to be the one that the label names.
pub fn Entry.replay(self, take cheese: Cheese) -> Round {
  claim identical(result.cheese, old cheese) and result.slice_limit == @label.ripeness.slices
  claim if result.is_melted { @score is not none }
  claim every saved: Round {
    if @describes(saved) and identical(saved.cheese, old cheese) { result.is_same_as(saved) }
  }

  var round = Round(cheese, @label.ripeness.slices)
  for done, cut in @cuts {
    invariant identical(round.cheese, old cheese) and round.slice_limit == @label.ripeness.slices
    invariant round.marks.is_empty() and not round.is_melted
    invariant every worm: Worm { round.pairing.exit_of(worm) is none }
    invariant if @has_fair_cuts() { round.slices.map(slice => slice.cut) == @cuts[..done] }

    round.slice(cut)
  }

  spec slices = round.slices
  for done, mark in @marks {
    invariant identical(round.cheese, old cheese) and round.slice_limit == @label.ripeness.slices
    invariant identical(round.slices, slices) and not round.is_melted
    invariant every worm: Worm { round.pairing.exit_of(worm) is none }
    invariant if marks_fit(@marks, slices) { round.marks == @marks[..done] }

    round.toggle_mark(mark.id, mark.worm)
  }

  spec marks = round.marks
  for done, pair in @pairs {
    invariant identical(round.cheese, old cheese) and round.slice_limit == @label.ripeness.slices
    invariant identical(round.slices, slices) and round.marks == marks and not round.is_melted
    invariant if are_one_to_one(@pairs) { lists_pairing(@pairs[..done], round.pairing) }

    round.toggle_pair(pair.worm, pair.exit)
  }

  round.push_wires(@wires)
  if @score is not none { round.melt() }
  round
}

spec fn Entry.has_fair_cuts(self) -> Bool {
  @cuts.size <= @label.ripeness.slices and every later in 0..@cuts.size {
    every earlier in 0..later { not @cuts[earlier].is_same_plane(@cuts[later]) }
  }
}

// A saved round comes back as it was, so a melted one stays melted, with the same answer.
pub proof fn a_round_comes_back(label: Label, round: Round) {
  require round.slice_limit == label.ripeness.slices
  claim if Entry.of(label, round).replay(round.cheese) returns again { again.is_same_as(round) }
}

// The round that was played most recently comes last.
pub data Diary { entries: List<Entry> = [] }
pub Diary is Json

pub proof fn a_diary_reads_back(diary: Diary) {
  claim json.try_decode<Diary>(json.encode(diary)) == diary
}

pub fn Diary.entry_for(self, label: Label) -> Entry {
  claim result.label == label
  claim if @entries.any(entry => entry.label == label) {
    @entries.has(result)
  } else {
    result == Entry { label }
  }

  @entries.last_where(entry => entry.label == label) else Entry { label }
}

pub fn Diary.latest(self) -> Label {
  @entries.last()?.label else Label { ripeness: :mild, number: 1 }
}

pub fn Diary.write(edit self, entry: Entry) {
  claim @entry_for(entry.label) == entry and @latest() == entry.label

  // Saving one round never loses or changes another.
  claim every other: Label {
    other == entry.label or @entry_for(other) == (old self).entry_for(other)
  }

  claim every other in old @entries { other.label == entry.label or @entries.has(other) }

  @entries.retain(other => other.label != entry.label)
  @entries.push(entry)
}

// The first cheese of this ripeness that hasn't been played, and isn't the one in hand.
pub fn Diary.fresh(self, ripeness: Ripeness, in_hand: Label) -> Label {
  claim result.ripeness == ripeness

  // Once all the others have been played, it's the last one again.
  claim result.number == last_number or not @has_served(result, in_hand)
  claim every number in 1..result.number { @has_served(Label { ripeness, number }, in_hand) }

  used = Set.of(@entries.map(entry => entry.label) + [in_hand])
  var next = Label { ripeness, number: 1 }
  while used.has(next) and next.number < last_number { next.number += 1 }
  next
}

spec fn Diary.has_served(self, label: Label, in_hand: Label) -> Bool {
  label == in_hand or @entries.any(entry => entry.label == label)
}

// The cheeses that were left unmelted, latest first, apart from the one in hand.
pub fn Diary.unfinished(self, in_hand: Label) -> List<Label> {
  // No round is out of reach, and none is offered that has melted.
  claim every label: Label {
    is_unmelted = @entries.any(entry => entry.label == label and entry.score is none)
    result.has(label) == (is_unmelted and label != in_hand)
  }

  left = @entries.filter(entry => entry.score is none and entry.label != in_hand).reversed()
  left.map(entry => entry.label)
}

// `solved` includes the solves that used wires, and `fewest_slices` leaves them out.
pub data Record { melted: Size, solved: Size, wired: Size, fewest_slices: Size? }

pub fn Diary.record(self, ripeness: Ripeness) -> Record {
  spec solves =
    @entries.filter(entry => entry.label.ripeness == ripeness and entry.score == worm_count)

  // A wired solve is never the best.
  claim if result.fewest_slices is some(fewest) {
    any entry in solves { entry.wires.is_empty() and entry.cuts.size == fewest }
  }

  melted = @entries.filter(entry => entry.label.ripeness == ripeness and entry.score is not none)
  solved = melted.filter(entry => entry.score == worm_count)
  unwired = solved.filter(entry => entry.wires.is_empty())
  Record {
    melted: melted.size,
    solved: solved.size,
    wired: solved.size - unwired.size,
    fewest_slices: unwired.map(entry => entry.cuts.size).min(),
  }
}
