// Tunnels and a cheese that are simple enough to work out by hand.
import ./cheese { Cheese }
import ./cube { Hole, Point }
import ./cut { Cut, Position }
import ./opening { Opening, OvalId }
import ./slice { Slice }
import ./space { nearest_point, vector }
import ./tunnel { Tunnel }

pub fn shaft_bites(x: Int, z: Int) -> List<Point> {
  List.filled_by(81, i => Point { x, y: 1000 - 25 * i, z })
}

// A tunnel that drops straight from the top to the bottom.
pub fn shaft(x: Int, z: Int) -> Tunnel {
  Tunnel.of(Hole { face: :top, u: x, v: z }, Hole { face: :bottom, u: x, v: z }, shaft_bites(x, z))
    else panic("a shaft is a tunnel")
}

// Five shafts from left to right, whose exits are 3, 1, 4, 5 and 2.
pub fn five_shafts() -> Cheese {
  Cheese.of(List.filled_by(5, i => shaft(300 * i - 600, 100 * i)), [3, 1, 4, 5, 2])
    else panic("the shafts are far enough apart")
}

// One of the first two shafts, which winds half a turn round the other on its way down.
fn twisted_shaft(side: F64) -> Tunnel {
  bites = List.filled_by(81, i => {
    angle = (180.0 * F64((i - 8).clamp(0, 64)) / 64.0).to_radians()
    aside = vector(150.0, 0.0, 50.0) * angle.cos() + vector(-50.0, 0.0, 150.0) * angle.sin()
    nearest_point(vector(-450.0, F64(1000 - 25 * i), 50.0) + aside * side)
  })

  entrance = Hole { face: :top, u: bites[0].x, v: bites[0].z }
  exit = Hole { face: :bottom, u: bites[80].x, v: bites[80].z }
  Tunnel.of(entrance, exit, bites) else panic("the twist is gentle")
}

// From outside this is `five_shafts`, but Alfie and Bea come out at each other's exits.
pub fn twin_of_five_shafts() -> Cheese {
  straight = List.filled_by(3, i => shaft(300 * i, 100 * i + 200))
  Cheese.of([-1.0, 1.0].map(twisted_shaft) + straight, [1, 3, 4, 5, 2])
    else panic("the shafts are far enough apart")
}

pub fn level_cuts(positions: [Position]) -> List<Cut> {
  positions.map(position => Cut { position })
}

pub fn blank_slice(cut: Cut) -> Slice { Slice { cut, edge: cut.plane().section(), ovals: [] } }

// An oval, by the numbers that the page gives it.
pub fn oval(slice_number: Int, number: Int) -> Opening {
  :oval(OvalId { slice: slice_number - 1, oval: number - 1 })
}
