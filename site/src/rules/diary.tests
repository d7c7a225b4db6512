import ./opening { HoleName }
import ./round { OvalId }
import ./samples { five_shafts }

type Few = Int where 0 <= it < 3

type Move =
  | slice(Cut)
  | slice_all
  | wire(HoleName)
  | wire_oval(Few, Few)
  | mark(Few, Few, Worm)
  | pair(Worm, Exit)
  | pair_all
  | melt

const first = Label { ripeness: :mild, number: 1 }

test "any round comes back as it was saved" (moves: List<Move>) {
  var round = Round(five_shafts(), 6)
  for move in moves {
    match move {
      :slice(cut) => _ = round.slice(cut)
      :slice_all => for position in 20..=70 by 10 { round.slice(Cut { position }) }
      :wire(name) => round.push_wires([:hole(name)])
      :wire_oval(slice, oval) => round.push_wires([:oval(OvalId { slice, oval })])
      :mark(slice, oval, worm) => round.toggle_mark(OvalId { slice, oval }, worm)
      :pair(worm, exit) => round.toggle_pair(worm, exit)
      :pair_all => for worm in Worm.all { round.toggle_pair(worm, Int(worm) + 1) }
      :melt => round.melt()
    }
  }

  entry = json.decode<Entry>(json.encode(Entry.of(first, round)))
  again = entry.replay(five_shafts())
  expect again.slices == round.slices and again.wires == round.wires and again.marks == round.marks
  expect again.pairing == round.pairing and again.is_melted == round.is_melted
}

test "a doctored entry gets no extra slices, and no look at the truth" {
  entry = Entry { label: first, cuts: List.filled_by(20, i => Cut { position: 10 + i }), score: 5 }
  round = entry.replay(five_shafts())
  expect round.slices.size == 6 and not round.is_melted
}

test "a doctored entry gets no wire early, twice or from an oval that isn't there" {
  (slices, wires) = each((5, 0), (6, 1))
  entry = Entry {
    label: first,
    cuts: List.filled_by(slices, i => Cut { position: 10 + i }),
    wires: [:oval(OvalId { slice: 0, oval: 5 }), :hole(:exit(1)), :hole(:exit(1))],
  }

  expect entry.replay(five_shafts()).wires.size == wires
}

fn mild(number: label.Number, slices: Size, score: Size?) -> Entry {
  Entry { label: Label { ..first, number }, cuts: List.filled(slices, Cut {}), score }
}

const busy = Diary {
  entries: [mild(1, 6, 5), mild(2, 1, 3), mild(3, 4, 5), mild(7, 0, none), mild(5, 2, none)],
}

expect busy.record(:mild) == Record { melted: 3, solved: 2, wired: 0, fewest_slices: 4 }
expect busy.record(:mature) == Record { melted: 0, solved: 0, wired: 0, fewest_slices: none }
expect busy.fresh(:mild, first).number == 4
expect busy.fresh(:mild, Label { ..first, number: 4 }).number == 6
expect busy.fresh(:mature, first).number == 1
expect busy.unfinished(first).map(label => label.number) == [5, 7]
expect busy.unfinished(busy.latest()).map(label => label.number) == [7]

test "a wired solve is counted, but is never the best" {
  wired = [mild(8, 2, 5), mild(9, 2, 3)].map(entry => Entry { ..entry, wires: [:hole(:exit(1))] })
  expect Diary { entries: busy.entries + wired }.record(:mild)
    == Record { melted: 5, solved: 3, wired: 1, fewest_slices: 4 }
}
