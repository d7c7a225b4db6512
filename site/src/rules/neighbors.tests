import ./cut { Cut }
import ./samples { five_shafts }

test "a slice's neighbors are the nearest parallel ones" {
  cuts = [
    Cut { position: 90 },
    Cut { position: 50 },
    Cut { tilt: 80, position: 55 },
    Cut { position: 20 },
    Cut { tilt: -90, position: 30 },
  ]

  slices = cuts.map(cut => Slice.of(five_shafts(), cut))
  expect Neighbors.of(slices, 1) == Neighbors { over: 4, under: 3 }
  expect Neighbors.of(slices, 0) == Neighbors { over: none, under: 4 }
  expect Neighbors.of(slices, 2) == Neighbors { over: none, under: none }
}
