import ../rules/cheese { Worm }
import ../rules/cut { Cut }
import ../rules/neighbors { with_neighbors }
import ../rules/opening { Opening, OvalId }
import ../rules/round { Round }
import ../rules/wire { Wire }

// How a round is being shown. Each F64 runs from 0 to 1.
pub data Look {
  knife: Cut?,
  // The slice that's being studied, which stands out from the others.
  shown: Size,
  pointed: OvalId?,
  // The worm that the player is following.
  worm: Worm?,
  // The wire that's chosen in the list, and the opening that's picked for the next.
  wire: Wire? = none,
  picked: Opening? = none,
  // The frame leaves out all but the shown slice, its neighbors, and the chosen wire and worm.
  is_nearby_only: Bool = false,
  // At 1 the cheese is solid, and at 0 only its frame is left.
  solidity: F64,
  // How far the knife has got through the newest slice.
  sweep: F64,
  // How much of the cheese has melted.
  melt: F64,
}

// The worm whose color an oval has. That's the player's guess, until the cheese has gone.
pub fn Look.worm_of(self, round: Round, id: OvalId) -> Worm? {
  if @melt == 1.0 { round.true_worm(id) } else { round.mark_on(id) }
}

pub fn Look.rings(self, opening: Opening) -> Bool {
  @picked == opening or (@wire is some(wire) and wire.openings().has(opening))
}

// Whether a slice hangs in the frame. Among the worms, only the shown one does.
pub fn Look.hangs(self, round: Round, slice: Size) -> Bool {
  if @melt > 0.0 { return slice == @shown }
  not @is_nearby_only or with_neighbors(round.slices, @shown).has(slice)
}
