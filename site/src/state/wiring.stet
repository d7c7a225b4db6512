// Picking an opening for the next wire, and choosing one that's been pushed. Nothing here spends a
// wire, which only `game.push_wire` does.
import ../rules/opening { Opening }
import ../rules/round { Round }
import ../rules/wire { Wire }
import ./effects
import ./study

// While this is set, a tap picks an opening for a wire, and leaves the notes alone.
pub var is_picking = false

// The opening that the next wire would start from, once the player confirms it.
pub var picked: Opening? = none

// Where the wire that's chosen in the list starts.
pub var chosen_start: Opening? = none

pub fn toggle_picking() {
  if @is_picking { return stop_picking() }
  @is_picking = true
  study.follow(none)
}

pub fn stop_picking() {
  @is_picking = false
  @picked = none
}

// An opening that has a wire already shows it, for free.
pub fn pick(opening: Opening?, round: Round) {
  @picked = opening
  from = opening else return
  if round.wire_from(from) is some(pushed) { return choose(pushed, round) }
  if from is :oval(id) { study.show(id.slice) }
  effects.make_solid(false)
}

pub fn choose(wire: Wire, round: Round) {
  @chosen_start = wire.from
  if wire.ovals().first() is some(id) { study.show(id.slice) }
  if not round.is_melted { effects.make_solid(false) }
}

pub fn toggle_chosen(wire: Wire, round: Round) {
  if @chosen_start == wire.from { @chosen_start = none } else { choose(wire, round) }
}

pub fn start_over() {
  stop_picking()
  @chosen_start = none
}
