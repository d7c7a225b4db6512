import ./samples { five_shafts, shaft }

fn shafts_at(places: [Int]) -> List<Tunnel> { places.map(x => shaft(x, 0)) }

test "a cheese needs five separate tunnels, with five different exits" {
  expect Cheese.of(shafts_at([-600, -300, 0, 300, 600]), [1, 2, 3, 4, 5]) is not none
  expect Cheese.of(shafts_at([-600, -300, 0, 300, 600]), [1, 2, 3, 4, 1]) is none
  expect Cheese.of(shafts_at([-600, -300, 0, 300, -700]), [1, 2, 3, 4, 5]) is none
  expect Cheese.of(shafts_at([-600, -300, 0, 300]), [1, 2, 3, 4]) is none
}

test "an exit's number leads back to its worm and its hole" {
  cheese = five_shafts()
  expect cheese.exit_of(:alfie) == 3
  expect cheese.worm_leaving(1) == :bea
  expect cheese.exit_hole(1) == Hole { face: :bottom, u: -300, v: 100 }
}

test "a point belongs to the nearest tunnel" {
  cheese = five_shafts()
  expect cheese.worm_nearest(Point { x: 101, y: 0, z: 200 }) == :cleo
  expect cheese.worm_nearest(Point { x: 200, y: 0, z: 200 }) == :dot
}
