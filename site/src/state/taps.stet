// What a tap on an opening does, whether it's in the frame or on the flat slice, or made by a key.
import widgets/toasts
import ../rules/cheese { Exit, Worm }
import ../rules/opening { Opening, OvalId }
import ./game
import ./study
import ./wiring

pub fn tap(opening: Opening) {
  if wiring.is_picking { return wiring.pick(opening, game.round) }
  match opening {
    :hole(:entrance(entering)) => toggle_worm(entering)
    :hole(:exit(exit)) => tap_exit(exit)
    :oval(id) => tap_oval(id)
  }
}

pub fn toggle_worm(chosen: Worm) {
  study.follow(if study.worm == chosen { none } else { chosen })
  wiring.stop_picking()
}

// A tap on an exit's pin gives it to the worm that's being followed. After the melt, it picks out
// the worm that's really there.
fn tap_exit(exit: Exit) {
  if game.round.true_worm_leaving(exit) is some(leaving) {
    toggle_worm(leaving)
  } else if study.worm is some(chosen) {
    game.toggle_pair(chosen, exit)
  } else {
    toasts.show("Choose a lettered entrance first, and then its exit.")
  }
}

// A tap on an oval puts its slice on the plate, and marks it for the worm that's being followed.
fn tap_oval(id: OvalId) {
  study.show(id.slice)
  study.point_at(id)
  if study.worm is some(chosen) { game.toggle_mark(id, chosen) }
}
