// A move that hasn't been saved yet. Other tabs may save theirs while it waits.
import ./diary { Diary }
import ./entry { Entry }
import ./label { Label }

// A round's entry, before and after the move.
pub data Change { from: Entry, to: Entry }

// If another tab has saved other moves in this round, the change gives way to them. But a melt only
// gives way to another melt, since its player has seen the truth. Once a melt is stored, it's
// `Shelf.leaf_for` that keeps it from being undone.
pub fn Change.apply_to(self, edit diary: Diary) {
  spec found = (old diary).entry_for(@to.label)
  claim if found == @from or (@to.score is not none and found.score is none) {
    diary.entry_for(@to.label) == @to
  } else {
    identical(diary, old diary)
  }

  // No other round changes, and nobody gets a second guess.
  claim every other: Label {
    other == @to.label or diary.entry_for(other) == (old diary).entry_for(other)
  }

  claim if @to.score is not none { diary.entry_for(@to.label).score is not none }
  claim if found.score is not none and @from.score is none { diary.entry_for(@to.label) == found }

  saved = diary.entry_for(@to.label)
  is_first_melt = @to.has_score() and not saved.has_score()
  if saved == @from or is_first_melt { diary.write(@to) }
}

pub fn with_changes(take diary: Diary, changes: [Change]) -> Diary {
  for change in changes { change.apply_to(edit diary) }
  diary
}
