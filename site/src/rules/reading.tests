import ./cheese { Cheese }
import ./cut { Cut }
import ./generator
import ./label { Label }
import ./samples { five_shafts }
import ./slice { Slice }
import ./space { nearest_point, place_of }

fn read_shaft(cut: Cut) -> Reading {
  Reading.of(Slice.of(five_shafts(), cut).ovals[0], cut.plane().normal)
}

expect read_shaft(Cut {}).sentence().starts_with("Round:")

expect read_shaft(Cut { tilt: 30 })
  .sentence()
  .starts_with("Stretched 2.0×: the tunnel leans about 60°")

expect read_shaft(Cut { tilt: 45 })
  .sentence()
  .starts_with("Stretched 1.4×: the tunnel leans about 45°")

expect read_shaft(Cut { tilt: 15 }) == :lengthwise
expect read_shaft(Cut { tilt: 0 }) == :cut_off

// The direction of the tunnel where it passes a place.
fn true_direction(cheese: Cheese, place: Vector) -> Vector {
  bites = cheese.tunnel(cheese.worm_nearest(nearest_point(place))).bites.map(place_of)
  nearest = bites.sorted_by(bite => distance(bite, place))
  (nearest[1] - nearest[2]).normalize_or_zero()
}

// A tunnel that dips to the plane and turns back can leave the same oval as one that crosses it.
test "nineteen times in twenty, one of the two hinted directions is within 15° of the truth" {
  var errors = List<F64>()
  for number in 1..=20 {
    cheese = generator.make(Label { ripeness: :mature, number })
    for position in 20..=80 by 10 {
      cut = Cut { turn: 4 * number, tilt: position, position }
      for oval in Slice.of(cheese, cut).ovals {
        :crossing(slant) = Reading.of(oval, cut.plane().normal) else continue
        truth = true_direction(cheese, oval.middle)
        [one, other] = slant.directions(cut.plane().normal)
        errors.push(min(one.cross(truth).length(), other.cross(truth).length()).asin().to_degrees())
      }
    }
  }

  expect errors.size > 300
  expect errors.count(error => error > 15.0) * 20 <= errors.size
}
