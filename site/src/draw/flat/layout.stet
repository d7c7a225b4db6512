// Lays out the flat slice. The faces' names and the pins have fixed places, so they go first. The
// ovals' letters, and then their numbers, take the room that's left.
import ../../rules/outline { Spot }
import ../../rules/round { Round }
import ../camera { Lens }
import ../look { Look }
import ./edge_pins { pin_signs }
import ./faces
import ./fitting { lens_for }
import ./ground { Ground }
import ./oval_signs { letter_signs, number_signs }
import ./sign { Sign }

// Where things are on a canvas. What's drawn and what's tapped both go by it.
pub data Layout { shown: Size, lens: Lens, signs: List<Sign> }

pub fn Layout.of(round: Round, look: Look, size: Spot) -> Layout? {
  slice = try round.slices.get(look.shown)
  lens = lens_for(slice, size)
  pins = pin_signs(round, lens, look)
  taken = pins.map(sign => sign.disc) + faces.names(slice, lens).flat_map(name => name.discs())
  var ground = Ground(slice, lens, size, taken)
  letters = letter_signs(round, look, edit ground)
  Layout {
    shown: look.shown,
    lens,
    signs: pins + letters + number_signs(round, lens, look, edit ground),
  }
}
