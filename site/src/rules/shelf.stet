// What's in the browser's storage. Tabs can't lock it, so a tab may write over a key that another
// has only just written. Each round therefore has a key of its own, and another for its melt, which
// no other move writes.
import json { Json }
import ./diary { Diary }
import ./entry { Entry }
import ./label { Label }
import ./old_diary { OldDiary }

// What's kept under one key. A round that was played later has a higher `order`.
pub data Leaf { entry: Entry, order: Int }
pub Leaf is Json { is_saved = true }

pub const key_prefix = "diary/"

pub fn key_for(label: Label, is_melted: Bool) -> Text {
  "{key_prefix}{if is_melted { "melted" } else { "unmelted" }}/{label.code()}"
}

pub fn Leaf.key(self) -> Text { key_for(@entry.label, @entry.replays_as_melted()) }

// `leaves` has what's under today's keys, and `earlier` the rounds of the old diary.
pub type Shelf { earlier: Map<Label, Leaf>, leaves: Map<Text, Leaf> = Map() }
  claim every label, leaf in @earlier { leaf.entry.label == label }
  claim every key, leaf in @leaves { leaf.key() == key }

pub fn Shelf.new(earlier: OldDiary) -> Shelf {
  spec listed = Diary { entries: earlier.entries }
  claim every label: Label { result.entry_for(label) == listed.entry_for(label) }

  // `next_leaf` counts up from 1, so negative orders put all of these before the rounds that have
  // keys of their own, and keep them in their old order.
  var leaves = Map<Label, Leaf>()
  for i, entry in earlier.entries {
    leaves[entry.label] = Leaf { entry, order: i - earlier.entries.size }
  }

  Shelf { earlier: leaves }
}

// These claims are about any leaf, so they hold however out of date the tab that wrote it was.
pub fn Shelf.put(edit self, leaf: Leaf) {
  spec label = leaf.entry.label
  spec found = (old self).entry_for(label)

  // A move is kept, unless the cheese has melted. A melt gives way only to another melt.
  claim @entry_for(label)
    == if found.replays_as_melted() and not leaf.entry.replays_as_melted() {
      found
    } else {
      leaf.entry
    }

  // No other round changes, and nobody gets a second guess.
  claim every other: Label {
    other == label or @entry_for(other) == (old self).entry_for(other)
  }

  claim every any_round: Label {
    if (old self).entry_for(any_round).replays_as_melted() {
      @entry_for(any_round).replays_as_melted()
    }
  }

  @leaves[leaf.key()] = leaf
}

pub fn Shelf.entry_for(self, label: Label) -> Entry { @leaf_for(label)?.entry else Entry { label } }

// Of the leaves that are stored for a round, a melted one wins, whichever was written last.
// `Change.apply_to` does the same for a melt that hasn't been stored yet.
fn Shelf.leaf_for(self, label: Label) -> read Leaf? {
  claim if result is some(leaf) { leaf.entry.label == label }

  if @leaves.get(key_for(label, true)) is some(melted) { return melted }

  // A tab that still has the earlier page may have melted it since.
  if @earlier.get(label) is some(earlier) and earlier.entry.replays_as_melted() { return earlier }
  if @leaves.get(key_for(label, false)) is some(unmelted) { return unmelted }
  @earlier.get(label)
}

// An entry's leaf, which comes after all those that are here.
pub fn Shelf.next_leaf(self, entry: Entry) -> Leaf {
  Leaf { entry, order: (@leaves.map((_, leaf) => leaf.order).max() else 0) + 1 }
}

pub fn Shelf.diary(self) -> Diary {
  claim every label: Label { result.entry_for(label) == @entry_for(label) }

  leaves = @labels().filter_map(label => @leaf_for(label)).sorted_by(leaf => leaf.order)
  prove every leaf in leaves { @leaf_for(leaf.entry.label) == leaf }
  prove every label: Label {
    if @leaf_for(label) is some(leaf) { leaves.has(leaf) }
  }

  Diary { entries: leaves.map(leaf => leaf.entry) }
}

fn Shelf.labels(self) -> List<Label> {
  claim every label: Label { @leaf_for(label) is none or result.has(label) }

  Set.of(@earlier.keys() + @leaves.values().map(leaf => leaf.entry.label)).keys()
}

pub proof fn a_leaf_reads_back(leaf: Leaf) {
  claim json.try_decode<Leaf>(json.encode(leaf)) == leaf
}
