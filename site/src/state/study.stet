// What the player is looking at.
import ../rules/cheese { Worm }
import ../rules/opening { OvalId }
import ./effects

// The slice that lies flat, and the oval that the pointer is on.
pub var shown: Size = 0
pub var pointed: OvalId? = none

// The worm that the player is following.
pub var worm: Worm? = none

pub var is_nearby_only = false

pub fn show(slice: Size) {
  @shown = slice
  @pointed = none
}

pub fn point_at(oval: OvalId?) { @pointed = oval }

pub fn follow(chosen: Worm?) { @worm = chosen }

pub fn toggle_nearby_only() {
  @is_nearby_only = not @is_nearby_only
  effects.make_solid(false)
}

pub fn start_over() {
  @is_nearby_only = false
  @worm = none
  show(0)
}
