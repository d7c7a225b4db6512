// Fits the flat slice into its canvas.
import vectors { vec2 }
import ../../rules/outline { Spot }
import ../../rules/slice { Slice }
import ../camera { Lens }

// The pixels that are left on each side for the names of the faces.
const margin = vec2(48.0, 30.0)

// A lens that looks squarely at the slice, and fits it into a canvas of this size.
pub fn lens_for(slice: Slice, size: Spot) -> Lens {
  unfitted = Lens { bearing: slice.cut.bearing(), middle: vec2(0.0, 0.0), scale: 1.0 }
  spots = slice.edge.map(corner => unfitted.project(corner))
  var low = spots[0], high = spots[0]
  for spot in spots { (low, high) = (low.min(spot), high.max(spot)) }
  room = (size - margin * 2.0).over(high - low)

  // A sliver off a corner isn't blown up to fill the canvas.
  scale = min(room.x, room.y).clamp(0.01, 0.25)
  Lens { ..unfitted, middle: size / 2.0 - (low + high) * (scale / 2.0), scale }
}
