// The round as the views see it, and the player's moves in it.
import ../draw/camera { Camera }
import ../draw/look { Look }
import ../rules/cheese { Exit, Worm }
import ../rules/cut { Cut }
import ../rules/label { Label }
import ../rules/opening { OvalId }
import ../rules/wire { Wire }
import ./effects
import ./in_hand
import ./study
import ./viewpoint
import ./wiring

pub live diary = in_hand.diary
pub live label = in_hand.label
pub live round = in_hand.round

pub var knife = Cut {}

pub live can_push = wiring.picked is some(from) and @round.wire_from(from) is none

// The wire that's chosen in the list.
pub live wire: Wire? = if wiring.chosen_start is some(from) { @round.wire_from(from) } else { none }

pub live has_knife = @round.slices_left() > 0 and not @round.is_melted

pub live is_revealed = @look.melt == 1.0

// After the melt, the only thing to see besides the worms is a slice.
pub live can_see_through = not @round.is_melted or (@is_revealed and not @round.slices.is_empty())

pub live look = Look {
  knife: if @has_knife { @knife } else { none },
  shown: study.shown,
  pointed: study.pointed,
  worm: study.worm,
  wire: @wire,
  picked: wiring.picked,
  is_nearby_only: study.is_nearby_only,
  solidity: effects.solidity,
  sweep: effects.sweep,
  melt: if @round.is_melted { effects.melt } else { 0.0 },
}

// Takes up a cheese, and makes those of a link's cuts that it lacks, if they fit.
pub fn open(next: Label, cuts: [Cut]) {
  in_hand.take_up(next)
  if not cuts.is_empty() { in_hand.play(:follow_link(cuts)) }

  @knife = Cut {}
  study.start_over()
  wiring.start_over()
  effects.start_over(@round.slices.is_empty() or @round.is_melted)
  viewpoint.start_over()
}

pub fn place_knife(cut: Cut) { @knife = cut }

pub fn slice() {
  if not in_hand.play(:slice(@knife)) { return }
  study.show(@round.slices.size - 1)
  effects.make_solid(false)
  effects.sweep_knife()
}

pub fn toggle_pair(chosen: Worm, exit: Exit) { in_hand.play(:pair(chosen, exit)) }

pub fn toggle_mark(id: OvalId, chosen: Worm) { in_hand.play(:mark(id, chosen)) }

pub fn push_wire() {
  // `play` would catch up too, but only after the pick had been read. If another tab has changed
  // the slices, catching up drops the pick, so that no wire is spent on an oval that wasn't meant.
  in_hand.refresh()
  from = wiring.picked else return
  in_hand.play(:wire(from))
  wiring.stop_picking()
  if @round.wire_from(from) is some(pushed) { wiring.choose(pushed, @round) }
}

pub fn melt() {
  if not in_hand.play(:melt) { return }
  study.follow(none)
  wiring.start_over()
  effects.heat()
  viewpoint.glide_to(Camera { turn: viewpoint.camera.turn + 50.0 }, duration: 5500ms)
}
