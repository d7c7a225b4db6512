import vectors { vec2 }
import ../rules/cut { Tilt }
import ../rules/space { Vector, half }
import ../testing/pixels { at_rest }
import ../testing/rounds { first_cheese }
import ./camera { Camera }

const whole = Round(first_cheese, 6)

// Walks from a place toward the eye, and gives how near that comes to the cube. It's negative if
// the cube is in the way.
fn room_to_see(place: Vector, lens: Lens) -> F64 {
  steps = List.filled_by(400, i => place.mix(lens.eye(), F64(i) / 1000.0))
  steps.map(step => step.max_abs_component() - half).sorted()[0]
}

test "on a solid cheese, a pin can be tapped just when it can be seen" (turn: i16, tilt: Tilt) {
  lens = Camera { turn: F64(turn), tilt: F64(tilt) }.lens(vec2(600.0, 600.0))
  pins = holes.pins(whole, lens, at_rest)
  for pin in pins {
    spot = lens.project(pin.head)
    is_tapped = target_at(spot, lens, whole, at_rest) == :opening(:hole(pin.name))
    is_crowded = pins
      .filter(other => other != pin)
      .flat_map(other => [other.head, place_of(other.hole.middle())])
      .any(place => (lens.project(place) - spot).length() < 20.0)
    if room_to_see(pin.head, lens) > 10.0 and not is_crowded { expect is_tapped }
    if room_to_see(pin.head, lens) < 0.0 { expect not is_tapped }
  }
}
