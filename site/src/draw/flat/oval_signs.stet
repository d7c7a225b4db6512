// Gives each oval of the flat slice its number, and its worm's letter if it has one.
import ../../rules/opening { OvalId }
import ../../rules/outline { Disc }
import ../../rules/round { Round }
import ../../rules/slice { Oval }
import ../../rules/space { distance }
import ../camera { Lens }
import ../look { Look }
import ./ground { Ground }
import ./sign { Sign }

// In pixels.
const letter_radius = 7.0
const one_digit_radius = 7.0
const two_digit_radius = 9.0

// An oval is small if all of its edge is within this distance of its middle, in the cheese's units.
// That's a little less than a tunnel's radius.
const small_oval_reach = 90.0

// A small oval's number keeps this many pixels from its middle.
const spared_radius = 5.0

pub fn letter_signs(round: Round, look: Look, edit ground: Ground) -> List<Sign> {
  var all = List<Sign>()
  for oval in 0..round.slices[look.shown].ovals.size {
    id = OvalId { slice: look.shown, oval }
    worm = look.worm_of(round, id) else continue
    (disc, tether) = ground.place(oval, letter_radius)
    has_disc = look.rings(:oval(id)) or not ground.is_on_cheese(disc)
    all.push(Sign { opening: :oval(id), symbol: :letter(worm, has_disc), disc, tether })
  }

  all
}

pub fn number_signs(round: Round, lens: Lens, look: Look, edit ground: Ground) -> List<Sign> {
  var all = List<Sign>()
  for i, oval in round.slices[look.shown].ovals {
    radius = if i + 1 < 10 { one_digit_radius } else { two_digit_radius }
    (disc, tether) = ground.place(i, radius, spared: part_to_spare(oval, lens))
    id = OvalId { slice: look.shown, oval: i }
    all.push(Sign { opening: :oval(id), symbol: :number(i + 1), disc, tether })
  }

  all
}

// A number would hide a small oval, so it stands beside one if it can.
fn part_to_spare(oval: Oval, lens: Lens) -> Disc? {
  is_small = oval.edge.all(place => distance(place, oval.middle) < small_oval_reach)
  if is_small {
    Disc { middle: lens.project(oval.middle), radius: spared_radius }
  } else {
    none
  }
}
