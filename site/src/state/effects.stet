// The animations. They only change how a round looks, so it never has to wait for one.
import ./tween { tween }

pub var is_solid = true
pub var solidity = 1.0
pub var sweep = 1.0

// This only shows in a round that has been melted.
pub var melt = 1.0

pub action make_solid(should_be_solid: Bool) {
  restart if running

  @is_solid = should_be_solid
  (from, to) = (@solidity, if should_be_solid { 1.0 } else { 0.0 })
  await tween(450ms, share => @solidity = from * (1.0 - share) + to * share)
}

pub action sweep_knife() {
  restart if running

  @sweep = 0.0
  await tween(900ms, share => @sweep = share)
}

// The cheese closes up round its slices, and then it melts.
pub action heat() {
  restart if running

  @melt = 0.0
  make_solid(true)
  await until not make_solid.running
  await tween(4500ms, share => @melt = share)
}

// Nothing that was under way for the last cheese carries over to the next.
pub fn start_over(should_be_solid: Bool) {
  heat.stop()
  make_solid.stop()
  sweep_knife.stop()
  @is_solid = should_be_solid
  @solidity = if should_be_solid { 1.0 } else { 0.0 }
  @sweep = 1.0
  @melt = 1.0
}
