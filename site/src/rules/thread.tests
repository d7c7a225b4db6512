import ./cut { Cut }
import ./opening { OvalId }
import ./samples { five_shafts, twin_of_five_shafts }
import ./space { vector }

// Three level slices, with the leftmost shaft marked as Alfie's in each.
fn marked(positions: [cut.Position]) -> Round {
  var round = Round(five_shafts(), 3)
  for slice, position in positions {
    round.slice(Cut { position })
    round.toggle_mark(OvalId { slice, oval: 0 }, :alfie)
  }

  round
}

test "marks are threaded in order, however they were made" {
  round = marked(each([25, 50, 75], [75, 50, 25], [50, 25, 75], [75, 25, 50]))
  expect stops(round, :alfie).map(stop => stop.y.round()) == [1000.0, 500.0, 0.0, -500.0]
  expect stops(round, :bea) == [vector(-300.0, 1000.0, 100.0)]
}

test "a thread ends at the player's exit, even if that's wrong" {
  var round = marked([50])
  round.toggle_pair(:alfie, 2)
  expect stops(round, :alfie).size == 3
  expect stops(round, :alfie)[2] == vector(600.0, -1000.0, 400.0)
}

test "a thread is the same whichever hole leads to which" {
  var one = Round(five_shafts(), 3), twin = Round(twin_of_five_shafts(), 3)
  for exit in [3, 1, 1] {
    one.toggle_pair(:alfie, exit)
    twin.toggle_pair(:alfie, exit)
    expect stops(one, :alfie) == stops(twin, :alfie)
  }
}

test "the curve passes through every stop" {
  route = [vector(0.0, 0.0, 0.0), vector(300.0, 100.0, 0.0), vector(0.0, 500.0, 200.0)]
  places = curve(route)
  expect places.size == 21 and [places[0], places[10], places[20]] == route
}
