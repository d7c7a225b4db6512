import ./samples { shaft, shaft_bites }
import ./space { nearest_point, vector }

const top = Hole { face: :top, u: 0, v: 0 }
const bottom = Hole { face: :bottom, u: 0, v: 0 }

test "a tunnel has to run unbroken from one hole to the other" {
  var bites = shaft_bites(0, 0)
  expect Tunnel.of(top, bottom, bites) is not none
  _ = bites.remove(each(0, 40, 80))
  expect Tunnel.of(top, bottom, bites) is none
}

expect Tunnel.of(top, bottom, []) is none

test "a worm can't back out of the hole that it went in by" {
  down = shaft_bites(0, 0).filter(bite => bite.y > 0)
  expect Tunnel.of(top, top, down + down.reversed()) is none
}

// A shaft at x = 760, which bulges toward the right face.
fn bulging(bulge: Int) -> Tunnel? {
  bites =
    shaft_bites(760, 0).map(bite => { Point { ..bite, x: 760 + max(0, bulge - bite.y.abs() / 5) } })

  Tunnel.of(Hole { ..top, u: 760 }, Hole { ..bottom, u: 760 }, bites)
}

test "a tunnel keeps a wall between itself and the outside" {
  expect bulging(80) is not none
  expect bulging(81) is none
}

test "two tunnels are clear when a whole wall is left between them" {
  expect shaft(0, 0).is_clear_of(shaft(260, 0))
  expect not shaft(0, 0).is_clear_of(shaft(259, 0))
}

test "a worm can't back up, even by one step" {
  (bites, steps) = (shaft_bites(0, 0), each(1, 3, 7, 20))
  back = bites[40 - steps..40].reversed()
  expect Tunnel.of(top, bottom, bites[..41] + back + bites[41 - steps..]) is none
}

test "a tunnel can't have a blind alley" {
  bites = shaft_bites(0, 0)
  alley = List.filled_by(each(1, 4, 20), i => Point { x: 25 * (i + 1), y: 0, z: 0 })
  expect Tunnel.of(top, bottom, bites[..41] + alley + alley.reversed()[1..] + bites[40..]) is none
}

// A shaft that gently loops the loop halfway down, and passes this far in front of itself.
fn looping(gap: Int) -> Tunnel? {
  circle = List.filled_by(100, i => {
    angle = (3.6 * F64(i)).to_radians()
    z = F64(gap * (i - 30).clamp(0, 40) / 40)
    nearest_point(vector(350.0 - 350.0 * angle.cos(), -350.0 * angle.sin(), z))
  })

  bites = shaft_bites(0, 0)[..40] + circle + shaft_bites(0, gap)[40..]
  Tunnel.of(top, Hole { ..bottom, v: gap }, bites)
}

test "a tunnel keeps a whole wall between itself and where it has been" {
  expect looping(260) is not none
  expect looping(each(0, 259)) is none
}
