import ./samples { shaft, shaft_bites }

const top = Hole { face: :top, u: 0, v: 0 }
const bottom = Hole { face: :bottom, u: 0, v: 0 }

test "a tunnel has to run unbroken from one hole to the other" {
  var bites = shaft_bites(0, 0)
  expect Tunnel.of(top, bottom, bites) is not none
  _ = bites.remove(each(0, 40, 80))
  expect Tunnel.of(top, bottom, bites) is none
}

expect Tunnel.of(top, bottom, []) is none

test "a worm can't back out of the hole that it went in by" {
  down = shaft_bites(0, 0).filter(bite => bite.y > 0)
  expect Tunnel.of(top, top, down + down.reversed()) is none
}

// A shaft at x = 760, which bulges toward the right face.
fn bulging(bulge: Int) -> Tunnel? {
  bites =
    shaft_bites(760, 0).map(bite => { Point { ..bite, x: 760 + max(0, bulge - bite.y.abs() / 5) } })

  Tunnel.of(Hole { ..top, u: 760 }, Hole { ..bottom, u: 760 }, bites)
}

test "a tunnel keeps a wall between itself and the outside" {
  expect bulging(80) is not none
  expect bulging(81) is none
}

test "two tunnels are clear when a whole wall is left between them" {
  expect shaft(0, 0).is_clear_of(shaft(260, 0))
  expect not shaft(0, 0).is_clear_of(shaft(259, 0))
}
