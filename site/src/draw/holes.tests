import vectors { vec2 }
import ../rules/cut { Tilt }
import ../rules/samples { five_shafts, twin_of_five_shafts }
import ../testing/pixels { at_rest }
import ../testing/rounds { first_cheese }
import ./camera { Camera }

test "each pin has its own hole's letter or number" {
  all = pins(Round(five_shafts(), 6), Camera {}.lens(vec2(600.0, 600.0)), at_rest)
  along_each_shaft = all.sorted_by(pin => (pin.head.x, -pin.head.y))
  expect along_each_shaft.map(pin => pin.name.symbol()).join("") == "A3B1C4D5E2"
}

test "before the melt, the pins are the same whichever hole leads to which" {
  lens = Camera {}.lens(vec2(600.0, 600.0))
  any_look = Look { ..at_rest, worm: each(Worm.all), melt: each(0.0, 1.0) }
  expect pins(Round(twin_of_five_shafts(), 6), lens, any_look)
    == pins(Round(five_shafts(), 6), lens, any_look)
}

test "while the cheese melts, an exit's pin is never in another worm's color" {
  var round = Round(first_cheese, 6)
  for worm in Worm.all { round.toggle_pair(worm, Int(worm) + 1) }
  round.melt()
  for percent in 1..=100 {
    look = Look { ..at_rest, melt: F64(percent) / 100.0 }
    for pin in pins(round, Camera {}.lens(vec2(600.0, 600.0)), look) {
      :exit(exit) = pin.name else continue
      is_buried = lump.surface(look.melt).height_of(place_of(pin.hole.middle())) < 0.0
      expect pin.color == colors.of_worm(first_cheese.worm_leaving(exit))
        or (is_buried and pin.color == colors.cream)
    }
  }
}

fn expect_nothing_covered(lens: Lens, look: Look) {
  all = pins(Round(first_cheese, 6), lens, look)
  for pin in all {
    for other in all.filter(it => it.name != pin.name) {
      (spot, hole) = (lens.project(pin.head), place_of(other.hole.middle()))
      expect (spot - lens.project(other.head)).length() > pin.radius(lens) + other.radius(lens)
      if look == at_rest and not other.is_facing(lens) { continue }
      width = if look.melt == 1.0 and other.name is :exit(_) { 130.0 } else { 100.0 }
      expect (spot - lens.project(hole)).length() > pin.radius(lens) + width * lens.scale_at(hole)
    }
  }
}

test "B's pin doesn't cover hole E when the first cheese opens" {
  expect_nothing_covered(Camera {}.lens(vec2(974.0, 640.0)), at_rest)
}

test "from any side, no pin covers another pin, or its hole or its worm's head" (
  turn: i16,
  tilt: Tilt,
  size: u8,
) {
  lens = Camera { turn: F64(turn), tilt: F64(tilt) }.lens(vec2(900.0, 4.0 * F64(size)))
  for look in [at_rest, Look { ..at_rest, solidity: 0.0 }, Look { ..at_rest, melt: 1.0 }] {
    expect_nothing_covered(lens, look)
  }
}
