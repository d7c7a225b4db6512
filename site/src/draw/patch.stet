// A shape as it lies on a canvas, in pixels.
import ../rules/outline { Spot }
import ../rules/space { Vector }
import ./camera { Lens }

pub data Patch { edge: List<Spot> }

pub fn Patch.of(shape: [Vector], lens: Lens) -> Patch {
  Patch { edge: shape.map(place => lens.project(place)) }
}

// How far a spot is from the shape. It's negative inside.
pub fn Patch.gap_to(self, spot: Spot) -> F64 {
  gap = (@nearest_on_edge(spot) - spot).length()
  if @holds(spot) { -gap } else { gap }
}

// From inside, a line to the right crosses the edge an odd number of times.
pub fn Patch.holds(self, spot: Spot) -> Bool {
  var is_inside = false
  for i, a in @edge {
    b = @edge[(i + 1) % @edge.size]
    if (a.y > spot.y) != (b.y > spot.y) and a.mix(b, (a.y - spot.y) / (a.y - b.y)).x > spot.x {
      is_inside = not is_inside
    }
  }

  is_inside
}

pub fn Patch.nearest_on_edge(self, spot: Spot) -> Spot {
  var nearest = @edge[0]
  for i, a in @edge {
    side = @edge[(i + 1) % @edge.size] - a
    if side.length_squared() == 0.0 { continue }
    foot = a + side * ((spot - a).dot(side) / side.length_squared()).clamp(0.0, 1.0)
    if (foot - spot).length_squared() < (nearest - spot).length_squared() { nearest = foot }
  }

  nearest
}
