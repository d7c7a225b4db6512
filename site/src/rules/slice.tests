import random
import ./generator
import ./label { Label }
import ./samples { five_shafts, shaft }
import ./space { distance, nearest_point, vector }

test "a level cut shows five shafts as five circles, in the right places" {
  slice = Slice.of(five_shafts(), Cut { position: 75 })
  expect slice.edge.size == 4 and slice.ovals.size == 5
  for i, oval in slice.ovals {
    middle = vector(300.0 * F64(i) - 600.0, 500.0, 100.0 * F64(i))
    expect distance(oval.middle, middle) < 0.01
    expect oval.edge.all(place => distance(place, middle).is_near(100.0, 1.0))
  }
}

test "a cut at 60 degrees to level stretches a shaft to twice its width" {
  oval = Slice.of(five_shafts(), Cut { tilt: 30 }).ovals[0]
  radii = oval.edge.map(place => distance(place, vector(-600.0, 0.0, 0.0)))
  expect radii.min() is some(shortest) and shortest.is_near(100.0, 2.0)
  expect radii.max() is some(longest) and longest.is_near(200.0, 2.0)
}

expect Slice.of(five_shafts(), Cut { tilt: 0, position: 20 }).ovals.is_empty()

test "a cut along a shaft opens it from the top of the cube to the bottom" {
  slice = Slice.of(five_shafts(), Cut { turn: 90, tilt: 0 })
  expect slice.ovals.size == 1
  heights = slice.ovals[0].edge.map(place => place.y.round())
  expect heights.min() == -1000.0 and heights.max() == 1000.0
}

expect Slice.of(five_shafts(), Cut { turn: 45, tilt: 35 }).edge.size == 6

type SampleNumber = Int where 0 <= it < 4

fn sample_cheese(sample: SampleNumber) -> Cheese {
  generator.make(Label { ripeness: :mild, number: sample + 1 })
}

// The plain way to find what's at a place, which is to look at every bite.
fn nearest_bite(cheese: Cheese, place: Vector) -> (F64, Worm) {
  var nearest = (F64.infinity(), Worm.alfie)
  for worm in Worm.all {
    for bite in cheese.tunnel(worm).bites {
      gap = distance(place_of(bite), place)
      if gap < nearest.0 { nearest = (gap, worm) }
    }
  }

  nearest
}

test "each oval follows the wall of just one tunnel" (sample: SampleNumber, cut: Cut) {
  cheese = sample_cheese(sample)
  for oval in Slice.of(cheese, cut).ovals {
    expect nearest_bite(cheese, oval.middle).0 <= 101.0
    owner = cheese.worm_nearest(nearest_point(oval.middle))
    for place in oval.edge {
      (gap, worm) = nearest_bite(cheese, place)
      expect owner == worm and gap <= 101.0
      expect gap >= 95.0 or place.max_abs_component().is_near(half, 0.01)
    }
  }
}

// The same tunnels, dealt out to other worms and given other numbers.
pub fn dealt_again(cheese: Cheese, seed: u32) -> Cheese {
  var tunnels: List<tunnel.Tunnel> = Worm.all.map(worm => cheese.tunnel(worm))
  var exits = Worm.all.map(worm => cheese.exit_of(worm))
  var rng = random.new(seed)
  rng.shuffle(edit tunnels)
  rng.shuffle(edit exits)
  Cheese.of(tunnels, exits) else panic("they're the same tunnels")
}

test "a slice is the same whoever dug its tunnels" (sample: SampleNumber, cut: Cut, seed: u32) {
  cheese = sample_cheese(sample)
  expect Slice.of(dealt_again(cheese, seed), cut) == Slice.of(cheese, cut)
}

test "ovals that are in line aren't left in the worms' order" {
  in_line = List.filled_by(5, i => shaft(0, 300 * i - 600))
  cheese = Cheese.of(in_line, [1, 2, 3, 4, 5]) else panic("the shafts are far enough apart")
  expect Slice.of(dealt_again(cheese, each(1, 2, 3)), Cut {}) == Slice.of(cheese, Cut {})
}

// The same hollows, each dug from its other end.
pub fn dug_backward(cheese: Cheese) -> Cheese {
  tunnels = Worm.all.map(worm => cheese.tunnel(worm)).map(dug => {
    tunnel.Tunnel.of(dug.exit, dug.entrance, dug.bites.reversed())
      else panic("it's the same tunnel")
  })

  Cheese.of(tunnels, [1, 2, 3, 4, 5]) else panic("they're the same tunnels")
}

test "an oval's middle doesn't tell which end of a shaft its worm came from" {
  along = Cut { turn: 90, tilt: 0 }
  expect Slice.of(dug_backward(five_shafts()), along).ovals[0].middle
    == Slice.of(five_shafts(), along).ovals[0].middle
}

// Bites are most often equally near a plane that's square to the cube.
test "each oval is the same whichever way its tunnel was dug" (sample: SampleNumber, any_cut: Cut) {
  cheese = sample_cheese(sample)
  backward = dug_backward(cheese)
  for (turn, tilt) in [(any_cut.turn, any_cut.tilt), (0, 90), (0, 0), (90, 0)] {
    cut = Cut { ..any_cut, turn, tilt }
    (ovals, others) = (Slice.of(cheese, cut).ovals, Slice.of(backward, cut).ovals)
    expect ovals.size == others.size and ovals.all(oval => others.has(oval))
  }
}

// The edge goes once round a place that's inside it.
pub fn surrounds(oval: Oval, place: Vector, normal: Vector) -> Bool {
  var angle = 0.0
  for i, corner in oval.edge {
    (a, b) = (corner - place, oval.edge[(i + 1) % oval.edge.size] - place)
    angle += a.cross(b).dot(normal).atan2(a.dot(b))
  }

  angle.abs() > 3.0
}

test "every tunnel that a plane reaches is shown, once" (sample: SampleNumber, cut: Cut) {
  (cheese, plane) = (sample_cheese(sample), cut.plane())
  ovals = Slice.of(cheese, cut).ovals
  for bite in Worm.all.flat_map(worm => cheese.tunnel(worm).bites) {
    height = plane.height_of(place_of(bite))
    place = place_of(bite) - plane.normal * height
    if height.abs() < 95.0 and place.max_abs_component() < 990.0 {
      expect ovals.count(oval => surrounds(oval, place, plane.normal)) == 1
    }
  }
}

test "a bean that runs off the slice still has its middle in its tunnel" {
  // The bean is a half circle, and its widest disc is just outside the right face.
  bean = List.filled_by(40, i => {
    angle = F64(i) * 0.08
    Disc { middle: vec2(705.0 + 300.0 * angle.cos(), 300.0 * angle.sin()), radius: 90.0 - F64(i) }
  })

  oval = oval_of(bean, Cut { tilt: 0 }) else panic("the bean is mostly in the cube")
  expect distance(oval.middle, vector(705.0, 0.0, 0.0)).is_near(300.0, 1.0)
}
