import ../rules/cheese { Worm }
import ../rules/cut { Cut }
import ../rules/round { OvalId }

// How a round is being shown. Each F64 runs from 0 to 1.
pub data Look {
  knife: Cut?,
  // The slice that's being studied, which stands out from the others.
  shown: Size,
  pointed: OvalId?,
  // The worm that the player is following.
  worm: Worm?,
  // At 1 the cheese is solid, and at 0 only its frame is left.
  solidity: F64,
  // How far the wire has got through the newest slice.
  sweep: F64,
}
