// The round that's being played, and what the player has in hand.
import ../draw/look { Look }
import ../rules/cut { Cut }
import ../rules/dairy
import ../rules/label { Label }
import ../rules/round { OvalId, Round }
import ./effects

pub var label = Label { ripeness: :mild, number: 1 }
pub var round = Round(dairy.make(@label), @label.ripeness.slices)
pub var knife = Cut {}
pub var shown: Size = 0
pub var pointed: OvalId? = none

pub live has_knife = @round.slices_left() > 0

pub live look = Look {
  knife: if @has_knife { @knife } else { none },
  shown: @shown,
  pointed: @pointed,
  solidity: effects.solidity,
  sweep: effects.sweep,
}

pub fn place_knife(cut: Cut) { @knife = cut }

pub fn slice() {
  if not @round.slice(@knife) { return }
  show(@round.slices.size - 1)
  effects.make_solid(false)
  effects.pull_wire()
}

pub fn show(slice: Size) {
  @shown = slice
  @pointed = none
}

pub fn point_at(oval: OvalId?) { @pointed = oval }
