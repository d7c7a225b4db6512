// What's saved of one round. Only the player's moves are kept, and they're played again through
// a Round's own methods, so no saved text can make a round that breaks the rules.
import json { Json }
import ./cheese { Cheese, Exit, Worm }
import ./cut { Cut }
import ./label { Label }
import ./opening { Opening }
import ./pairing { Pairing }
import ./round { Mark, Round, marks_fit }

pub data Pair { worm: Worm, exit: Exit }
pub Pair is Json

// There's no score until the cheese has been melted.
pub data Entry {
  label: Label,
  cuts: List<Cut> = [],
  wires: List<Opening> = [],
  marks: List<Mark> = [],
  pairs: List<Pair> = [],
  score: Size? = none,
}

pub Entry is Json

// This entry has all the moves of that round, and no others.
pub spec fn Entry.describes(self, round: Round) -> Bool {
  @label.ripeness.slices == round.slice_limit
    and @cuts == round.slices.map(slice => slice.cut)
    and @wires == round.wire_starts()
    and @marks == round.marks
    and are_one_to_one(@pairs)
    and lists_pairing(@pairs, round.pairing)
    and (@score is not none) == round.is_melted
}

spec fn lists_pairing(pairs: [Pair], pairing: Pairing) -> Bool {
  every worm: Worm {
    every exit: Exit {
      pairs.has(Pair { worm, exit }) == (pairing.exit_of(worm) == exit)
    }
  }
}

fn are_one_to_one(pairs: [Pair]) -> Bool {
  every later, pair in pairs {
    every earlier in 0..later {
      pairs[earlier].worm != pair.worm and pairs[earlier].exit != pair.exit
    }
  }
}

// Whether the entry says that its cheese has melted. The diary's lists and record take its word,
// and so does a change that's waiting to be saved.
pub fn Entry.has_score(self) -> Bool { @score is not none }

// Whether the round comes back melted. That differs from `has_score` only for a damaged entry that
// has a score but no exit for some worm, or one exit for two. Such a round can be played on, so the
// shelf goes by this, or it would keep the damaged entry in place of every later move.
pub fn Entry.replays_as_melted(self) -> Bool {
  @has_score()
    and are_one_to_one(@pairs)
    and Worm.all.all(worm => @pairs.any(pair => pair.worm == worm))
}

pub fn Entry.of(label: Label, round: Round) -> Entry {
  claim result.label == label
  claim if round.slice_limit == label.ripeness.slices { result.describes(round) }
  claim result.score == round.score() and result.replays_as_melted() == round.is_melted

  Entry {
    label,
    cuts: round.slices.map(slice => slice.cut),
    wires: round.wire_starts(),
    marks: round.marks,
    pairs: Worm.all.filter_map(worm => round.pairing.exit_of(worm)
      .map(exit => Pair { worm, exit })),
    score: round.score(),
  }
}

// The cheese has to be the one that the label names.
pub fn Entry.replay(self, take cheese: Cheese) -> Round {
  claim identical(result.cheese, old cheese) and result.slice_limit == @label.ripeness.slices
  claim if result.is_melted { @score is not none }
  claim every saved: Round {
    if @describes(saved) and identical(saved.cheese, old cheese) { result.is_same_as(saved) }
  }

  var round = Round(cheese, @label.ripeness.slices)
  for done, cut in @cuts {
    invariant identical(round.cheese, old cheese) and round.slice_limit == @label.ripeness.slices
    invariant round.marks.is_empty() and not round.is_melted
    invariant every worm: Worm { round.pairing.exit_of(worm) is none }
    invariant if @has_fair_cuts() { round.slices.map(slice => slice.cut) == @cuts[..done] }

    round.slice(cut)
  }

  spec slices = round.slices
  for done, mark in @marks {
    invariant identical(round.cheese, old cheese) and round.slice_limit == @label.ripeness.slices
    invariant identical(round.slices, slices) and not round.is_melted
    invariant every worm: Worm { round.pairing.exit_of(worm) is none }
    invariant if marks_fit(@marks, slices) { round.marks == @marks[..done] }

    round.toggle_mark(mark.id, mark.worm)
  }

  spec marks = round.marks
  for done, pair in @pairs {
    invariant identical(round.cheese, old cheese) and round.slice_limit == @label.ripeness.slices
    invariant identical(round.slices, slices) and round.marks == marks and not round.is_melted
    invariant if are_one_to_one(@pairs) { lists_pairing(@pairs[..done], round.pairing) }

    round.toggle_pair(pair.worm, pair.exit)
  }

  round.push_wires(@wires)
  if @score is not none { round.melt() }
  round
}

spec fn Entry.has_fair_cuts(self) -> Bool {
  @cuts.size <= @label.ripeness.slices and every later in 0..@cuts.size {
    every earlier in 0..later { not @cuts[earlier].is_same_plane(@cuts[later]) }
  }
}

// A saved round comes back as it was, so a melted one stays melted, with the same answer.
pub proof fn a_round_comes_back(label: Label, round: Round) {
  require round.slice_limit == label.ripeness.slices
  claim if Entry.of(label, round).replay(round.cheese) returns again { again.is_same_as(round) }
}
