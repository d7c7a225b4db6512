// The latest entry of every round that has been played, and what "New cheese" makes of them. It's
// only kept in memory, and is read afresh from the shelf.
import ./cheese { worm_count }
import ./entry { Entry }
import ./label { Label, Ripeness, last_number }

// The round that was played most recently comes last.
pub data Diary { entries: List<Entry> = [] }

pub fn Diary.entry_for(self, label: Label) -> Entry {
  claim result.label == label
  claim if @entries.any(entry => entry.label == label) {
    @entries.has(result)
  } else {
    result == Entry { label }
  }

  @entries.last_where(entry => entry.label == label) else Entry { label }
}

pub fn Diary.latest(self) -> Label {
  @entries.last()?.label else Label { ripeness: :mild, number: 1 }
}

pub fn Diary.write(edit self, entry: Entry) {
  claim @entry_for(entry.label) == entry and @latest() == entry.label

  // Saving one round never loses or changes another.
  claim every other: Label {
    other == entry.label or @entry_for(other) == (old self).entry_for(other)
  }

  claim every other in old @entries { other.label == entry.label or @entries.has(other) }

  @entries.retain(other => other.label != entry.label)
  @entries.push(entry)
}

// The first cheese of this ripeness that hasn't been played, and isn't the one in hand.
pub fn Diary.fresh(self, ripeness: Ripeness, in_hand: Label) -> Label {
  claim result.ripeness == ripeness

  // Once all the others have been played, it's the last one again.
  claim result.number == last_number or not @has_served(result, in_hand)
  claim every number in 1..result.number { @has_served(Label { ripeness, number }, in_hand) }

  used = Set.of(@entries.map(entry => entry.label) + [in_hand])
  var next = Label { ripeness, number: 1 }
  while used.has(next) and next.number < last_number { next.number += 1 }
  next
}

spec fn Diary.has_served(self, label: Label, in_hand: Label) -> Bool {
  label == in_hand or @entries.any(entry => entry.label == label)
}

// The cheeses that were left unmelted, latest first, apart from the one in hand.
pub fn Diary.unfinished(self, in_hand: Label) -> List<Label> {
  // No round is out of reach, and none is offered that has melted.
  claim every label: Label {
    is_unmelted = @entries.any(entry => entry.label == label and entry.score is none)
    result.has(label) == (is_unmelted and label != in_hand)
  }

  left = @entries.filter(entry => not entry.has_score() and entry.label != in_hand).reversed()
  left.map(entry => entry.label)
}

// `solved` includes the solves that used wires, and `fewest_slices` leaves them out.
pub data Record { melted: Size, solved: Size, wired: Size, fewest_slices: Size? }

pub fn Diary.record(self, ripeness: Ripeness) -> Record {
  spec solves =
    @entries.filter(entry => entry.label.ripeness == ripeness and entry.score == worm_count)

  // A wired solve is never the best.
  claim if result.fewest_slices is some(fewest) {
    any entry in solves { entry.wires.is_empty() and entry.cuts.size == fewest }
  }

  melted = @entries.filter(entry => entry.label.ripeness == ripeness and entry.has_score())
  solved = melted.filter(entry => entry.score == worm_count)
  unwired = solved.filter(entry => entry.wires.is_empty())
  Record {
    melted: melted.size,
    solved: solved.size,
    wired: solved.size - unwired.size,
    fewest_slices: unwired.map(entry => entry.cuts.size).min(),
  }
}
