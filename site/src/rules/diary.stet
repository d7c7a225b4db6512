// What's saved of each round. Only the player's moves are kept, and they're played again through
// a Round's own methods, so no saved text can make a round that breaks the rules.
import json { Json }
import ./cheese { Cheese, Exit, Worm, worm_count }
import ./cut { Cut }
import ./label { Label, Ripeness, last_number }
import ./round { Mark, Round }

pub data Pair { worm: Worm, exit: Exit }
pub Pair is Json

// There's no score until the cheese has been melted.
pub data Entry {
  label: Label,
  cuts: List<Cut> = [],
  marks: List<Mark> = [],
  pairs: List<Pair> = [],
  score: Size? = none,
}

pub Entry is Json

pub fn Entry.of(label: Label, round: Round) -> Entry {
  Entry {
    label,
    cuts: round.slices.map(slice => slice.cut),
    marks: round.marks,
    pairs: Worm.all.filter_map(worm => round.pairing.exit_of(worm)
      .map(exit => Pair { worm, exit })),
    score: if round.is_melted { round.score() } else { none },
  }
}

// The cheese has to be the one that the label names.
pub fn Entry.replay(self, take cheese: Cheese) -> Round {
  claim identical(result.cheese, old cheese)

  var round = Round(cheese, @label.ripeness.slices)
  for cut in @cuts { round.slice(cut) }
  for mark in @marks { round.toggle_mark(mark.id, mark.worm) }
  for pair in @pairs { round.toggle_pair(pair.worm, pair.exit) }
  if @score is not none { round.melt() }
  round
}

// The round that was played most recently comes last.
pub data Diary { entries: List<Entry> = [] }
pub Diary is Json

pub fn Diary.entry_for(self, label: Label) -> Entry {
  @entries.last_where(entry => entry.label == label) else Entry { label }
}

pub fn Diary.latest(self) -> Label {
  @entries.last()?.label else Label { ripeness: :mild, number: 1 }
}

pub fn Diary.write(edit self, entry: Entry) {
  // Saving one round never loses another.
  claim every other in old @entries { other.label == entry.label or @entries.has(other) }

  @entries.retain(other => other.label != entry.label)
  @entries.push(entry)
}

// The first cheese of this ripeness that hasn't been played, and isn't the one in hand.
pub fn Diary.fresh(self, ripeness: Ripeness, in_hand: Label) -> Label {
  used = Set.of(@entries.map(entry => entry.label) + [in_hand])
  var next = Label { ripeness, number: 1 }
  while used.has(next) and next.number < last_number { next.number += 1 }
  next
}

// The last three cheeses that were left unmelted, latest first, apart from the one in hand.
pub fn Diary.unfinished(self, in_hand: Label) -> List<Label> {
  var left = @entries.filter(entry => entry.score is none and entry.label != in_hand).reversed()
  left.truncate(3)
  left.map(entry => entry.label)
}

pub data Record { melted: Size, solved: Size, fewest_slices: Size? }

pub fn Diary.record(self, ripeness: Ripeness) -> Record {
  melted = @entries.filter(entry => entry.label.ripeness == ripeness and entry.score is not none)
  solved = melted.filter(entry => entry.score == worm_count)
  Record {
    melted: melted.size,
    solved: solved.size,
    fewest_slices: solved.map(entry => entry.cuts.size).min(),
  }
}
