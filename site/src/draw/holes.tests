import vectors { vec2 }
import ../rules/samples { five_shafts }
import ./camera { Camera }

test "each pin has its own hole's letter or number" {
  look = Look {
    knife: none,
    shown: 0,
    pointed: none,
    worm: none,
    solidity: 1.0,
    sweep: 1.0,
    melt: 0.0,
  }

  all = pins(Round(five_shafts(), 6), Camera {}.lens(vec2(600.0, 600.0)), look)
  along_each_shaft = all.sorted_by(pin => (pin.head.x, -pin.head.y))
  expect along_each_shaft.map(pin => pin.name.symbol()).join("") == "A3B1C4D5E2"
}
