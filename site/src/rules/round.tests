import ./samples { five_shafts, twin_of_five_shafts }

fn paired(exits: [Exit]) -> Round {
  var round = Round(five_shafts(), 3)
  for i, exit in exits { round.toggle_pair(Worm.all[i], exit) }
  round
}

test "the slices run out, and a repeated cut costs none" {
  var round = Round(five_shafts(), 2)
  expect round.slice(Cut {})
  expect round.refusal(Cut { turn: 30 }) == some(:already_cut)
  expect not round.slice(Cut {})
  expect round.slices_left() == 1
  expect round.slice(Cut { position: 20 })
  expect round.refusal(Cut { position: 80 }) == some(:out_of_slices)
}

test "a slice is the same whatever was cut before it" (first: Cut, second: Cut) {
  var fresh = Round(five_shafts(), 2), used = Round(five_shafts(), 2)
  fresh.slice(second)
  used.slice(first)
  if used.slice(second) { expect used.slices[1] == fresh.slices[0] }
}

test "an exit moves to the last worm that was given it" {
  var round = paired([2, 2, 4])
  expect Worm.all.map(worm => round.pairing.exit_of(worm)) == [none, 2, 4, none, none]
  round.toggle_pair(:cleo, 4)
  expect round.pairing.unpaired() == [:alfie, :cleo, :dot, :ezra]
}

test "the cheese melts once every hole is paired, and then the answer is fixed" {
  var round = paired([3, 1, 4, 2])
  round.melt()
  expect not round.is_melted
  round.toggle_pair(:ezra, 5)
  round.melt()
  expect round.is_melted and round.refusal(Cut {}) == some(:melted)
  round.toggle_pair(:ezra, 2)
  expect round.score() == 3
}

fn melted(exits: [Exit]) -> Round {
  var round = paired(exits)
  round.melt()
  round
}

expect melted([3, 1, 4, 5, 2]).score() == 5
expect melted([1, 2, 3, 4, 5]).score() == 0
expect paired([3, 1, 4, 5, 2]).score() is none

test "melting tells whose each oval is" {
  var round = paired([1, 2, 3, 4, 5])
  round.slice(Cut {})
  expect round.true_worm(OvalId { slice: 0, oval: 3 }) is none
  round.melt()
  expect round.true_worm(OvalId { slice: 0, oval: 3 }) == some(:dot)
}

test "an oval has one mark at most, and one that isn't there has none" {
  var round = paired([])
  id = OvalId { slice: 0, oval: 4 }
  round.toggle_mark(id, :bea)
  expect round.marks.is_empty()
  round.slice(Cut {})
  round.toggle_mark(id, :bea)
  round.toggle_mark(id, :dot)
  expect round.marks == [Mark { id, worm: :dot }]
  round.toggle_mark(id, :dot)
  expect round.marks.is_empty()
}

test "a wire can be pushed only after the last slice and before the melt, and only once" {
  var round = paired([1, 2, 3, 4, 5])
  for position in [75, 50, 25] {
    round.push_wires([:hole(:exit(2))])
    round.slice(Cut { position })
  }

  round.push_wires([:hole(:exit(3)), :hole(:entrance(:bea))])
  round.push_wires([:hole(:exit(3))])
  round.melt()
  round.push_wires([:hole(:exit(4))])
  expect round.wires.map(wire => wire.sentence())
    == ["From exit 3: slice 3 opening 1.", "From hole B: slice 1 opening 2."]
}

test "a wire that stops short of where two cheeses differ is the same in both" {
  var plain = Round(five_shafts(), 2), twisted = Round(twin_of_five_shafts(), 2)
  for position in [95, 5] {
    plain.slice(Cut { position })
    twisted.slice(Cut { position })
  }

  holes: List<Opening> = [:hole(:entrance(:alfie)), :hole(:exit(1)), :hole(:exit(3))]
  plain.push_wires(holes)
  twisted.push_wires(holes)
  expect plain.wires.size == 3 and plain.wires == twisted.wires
}
