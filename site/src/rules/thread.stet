// A thread is the player's own theory of a worm's route. It runs from the entrance, through the
// ovals that they've marked, to the exit that they've chosen.
import ./cheese { Worm }
import ./round { Round }
import ./space { Vector, distance, place_of }

pub fn stops(round: Round, worm: Worm) -> List<Vector> {
  entrance = place_of(round.entrance_hole(worm).middle())
  exit = round.pairing.exit_of(worm).map(it => place_of(round.exit_hole(it).middle()))
  marks = round.marks.filter(mark => mark.worm == worm)
  string_together(entrance, marks.filter_map(mark => round.oval(mark.id)?.middle), exit)
}

// Slices are cut in any order, so each mark goes wherever it adds the least thread.
fn string_together(entrance: Vector, marks: [Vector], exit: Vector?) -> List<Vector> {
  var route: List<Vector> = [entrance]
  if exit is some(end) { route.push(end) }
  for done, mark in marks {
    var best = 1
    for at in 2..=done + 1 {
      if detour(route, at, mark) < detour(route, best, mark) { best = at }
    }

    route.insert(best, mark)
  }

  route
}

fn detour(route: [Vector], at: Int, mark: Vector) -> F64 {
  before = route[at - 1]
  after = route.get(at) else return distance(before, mark)
  distance(before, mark) + distance(mark, after) - distance(before, after)
}

const steps_between_stops = 10

// A smooth curve through the stops, as a Catmull-Rom spline.
pub fn curve(route: [Vector]) -> List<Vector> {
  var places: List<Vector> = [route[0]]
  for i in 1..route.size {
    (from, to) = (route[i - 1], route[i])
    leaving = from + (to - route[max(i - 2, 0)]) / 6.0
    arriving = to - (route[min(i + 1, route.size - 1)] - from) / 6.0
    for step in 1..=steps_between_stops {
      places.push(bezier(from, leaving, arriving, to, F64(step) / F64(steps_between_stops)))
    }
  }

  places
}

fn bezier(a: Vector, b: Vector, c: Vector, d: Vector, share: F64) -> Vector {
  rest = 1.0 - share
  a * rest.powi(3) + (b * rest + c * share) * (3.0 * rest * share) + d * share.powi(3)
}
