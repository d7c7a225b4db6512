// The pins, letters and numbers on the flat slice.
import ../../rules/cheese { Worm }
import ../../rules/opening { Opening }
import ../../rules/outline { Disc, Spot }
import ../holes { Pin }

// What a sign shows. A letter needs a disc behind it to stand out from a ring, or from the panel.
pub type Symbol = pin(Pin) | letter(worm: Worm, has_disc: Bool) | number(Int)

// A sign stands for an opening, and takes up the room of its `disc`. If it isn't plain which oval
// that is, a line joins it to `tether`, a spot on the oval's edge.
pub data Sign { opening: Opening, symbol: Symbol, disc: Disc, tether: Spot? = none }
