import ./opening { HoleName, OvalId }
import ./samples { five_shafts }

type Few = Int where 0 <= it < 3

type Move =
  | slice(Cut)
  | slice_all
  | wire(HoleName)
  | wire_oval(Few, Few)
  | mark(Few, Few, Worm)
  | pair(Worm, Exit)
  | pair_all
  | melt

const first = Label { ripeness: :mild, number: 1 }

test "any round comes back as it was saved" (moves: List<Move>) {
  var round = Round(five_shafts(), 6)
  for move in moves {
    match move {
      :slice(cut) => _ = round.slice(cut)
      :slice_all => for position in 20..=70 by 10 { round.slice(Cut { position }) }
      :wire(name) => round.push_wires([:hole(name)])
      :wire_oval(slice, oval) => round.push_wires([:oval(OvalId { slice, oval })])
      :mark(slice, oval, worm) => round.toggle_mark(OvalId { slice, oval }, worm)
      :pair(worm, exit) => round.toggle_pair(worm, exit)
      :pair_all => for worm in Worm.all { round.toggle_pair(worm, Int(worm) + 1) }
      :melt => round.melt()
    }
  }

  entry = json.decode<Entry>(json.encode(Entry.of(first, round)))
  again = entry.replay(five_shafts())
  expect again.slices == round.slices and again.wires == round.wires and again.marks == round.marks
  expect again.pairing == round.pairing and again.is_melted == round.is_melted
}

test "a doctored entry gets no extra slices, and no look at the truth" {
  entry = Entry { label: first, cuts: List.filled_by(20, i => Cut { position: 10 + i }), score: 5 }
  round = entry.replay(five_shafts())
  expect round.slices.size == 6 and not round.is_melted
}

test "a doctored entry gets no wire early, twice or from an oval that isn't there" {
  (slices, wires) = each((5, 0), (6, 1))
  entry = Entry {
    label: first,
    cuts: List.filled_by(slices, i => Cut { position: 10 + i }),
    wires: [:oval(OvalId { slice: 0, oval: 5 }), :hole(:exit(1)), :hole(:exit(1))],
  }

  expect entry.replay(five_shafts()).wires.size == wires
}
