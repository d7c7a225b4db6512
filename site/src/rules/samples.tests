// Tunnels and a cheese that are simple enough to work out by hand.
import ./cheese { Cheese }
import ./cube { Hole, Point }
import ./tunnel { Tunnel }

pub fn shaft_bites(x: Int, z: Int) -> List<Point> {
  List.filled_by(81, i => Point { x, y: 1000 - 25 * i, z })
}

// A tunnel that drops straight from the top to the bottom.
pub fn shaft(x: Int, z: Int) -> Tunnel {
  Tunnel.of(Hole { face: :top, u: x, v: z }, Hole { face: :bottom, u: x, v: z }, shaft_bites(x, z))
    else panic("a shaft is a tunnel")
}

// Five shafts from left to right, whose exits are 3, 1, 4, 5 and 2.
pub fn five_shafts() -> Cheese {
  Cheese.of(List.filled_by(5, i => shaft(300 * i - 600, 100 * i)), [3, 1, 4, 5, 2])
    else panic("the shafts are far enough apart")
}
