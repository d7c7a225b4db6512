import ./opening { OvalId }
import ./samples { five_shafts, level_cuts }

// Each shaft has an oval in each slice, numbered as its worm is.
fn sliced_shafts() -> Round {
  var round = Round(five_shafts(), 3)
  for cut in level_cuts([75, 50, 25]) { round.slice(cut) }
  round
}

test "a wire that links two chains brings all their worms into one clash, until the melt" {
  var round = sliced_shafts()
  for i, exit in [1, 2, 4, 5, 3] { round.toggle_pair(Worm.all[i], exit) }
  round.toggle_mark(OvalId { slice: 1, oval: 0 }, :cleo)
  round.push_wires([:hole(:entrance(:alfie)), :hole(:exit(3))])
  expect clashes(round).is_empty()
  round.push_wires([:oval(OvalId { slice: 1, oval: 0 })])
  expect clashes(round) == [[:alfie, :cleo, :ezra]]
  round.melt()
  expect round.is_melted and clashes(round).is_empty()
}

test "right notes never clash, and each tunnel's wrong ones clash by themselves" {
  var round = sliced_shafts()
  round.push_wires(round.openings())
  for oval, worm in Worm.all {
    round.toggle_pair(worm, five_shafts().exit_of(worm))
    for slice in 0..3 { round.toggle_mark(OvalId { slice, oval }, worm) }
  }

  expect round.wires.size == 25 and clashes(round).is_empty()
  round.toggle_mark(OvalId { slice: 2, oval: 0 }, :dot)
  round.toggle_mark(OvalId { slice: 0, oval: 1 }, :dot)
  expect clashes(round) == [[:alfie, :dot], [:bea, :dot]]
}
