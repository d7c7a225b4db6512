import ./cut { Cut }

const first = Label { ripeness: :mild, number: 1 }

fn mild(number: label.Number, slices: Size, score: Size?) -> Entry {
  Entry { label: Label { ..first, number }, cuts: List.filled(slices, Cut {}), score }
}

const busy = Diary {
  entries: [mild(1, 6, 5), mild(2, 1, 3), mild(3, 4, 5), mild(7, 0, none), mild(5, 2, none)],
}

expect busy.record(:mild) == Record { melted: 3, solved: 2, wired: 0, fewest_slices: 4 }
expect busy.record(:mature) == Record { melted: 0, solved: 0, wired: 0, fewest_slices: none }
expect busy.fresh(:mild, first).number == 4
expect busy.fresh(:mild, Label { ..first, number: 4 }).number == 6
expect busy.fresh(:mature, first).number == 1
expect busy.unfinished(first).map(label => label.number) == [5, 7]
expect busy.unfinished(busy.latest()).map(label => label.number) == [7]

test "a wired solve is counted, but is never the best" {
  wired = [mild(8, 2, 5), mild(9, 2, 3)].map(entry => Entry { ..entry, wires: [:hole(:exit(1))] })
  expect Diary { entries: busy.entries + wired }.record(:mild)
    == Record { melted: 5, solved: 3, wired: 1, fewest_slices: 4 }
}

test "the diary takes a damaged entry's score at its word" {
  damaged = mild(2, 1, 5)
  expect damaged.has_score() and not damaged.replays_as_melted()
  only = Diary { entries: [damaged] }
  expect only.unfinished(first).is_empty() and only.record(:mild).solved == 1
}
