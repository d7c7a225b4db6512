// The slices on either side of one, which the plate traces over it.
import ./slice { Slice }

// These are the nearest parallel slices, as they're seen from the plate.
pub data Neighbors { over: Size?, under: Size? }

pub fn Neighbors.of(slices: [Slice], index: Size) -> Neighbors {
  plane = slices[index].cut.plane()
  var heights = List<(Size, F64)>()
  for i, other in slices {
    is_parallel = other.cut.plane().normal.cross(plane.normal).length() < 0.0001
    if is_parallel and i != index { heights.push((i, plane.height_of(other.edge[0]))) }
  }

  heights.sort_by(((_, height)) => height.abs())
  Neighbors {
    over: heights.first_where(((_, height)) => height > 0.0).map(((i, _)) => i),
    under: heights.first_where(((_, height)) => height < 0.0).map(((i, _)) => i),
  }
}

// A slice's neighbors, and then the slice itself.
pub fn with_neighbors(slices: [Slice], index: Size) -> List<Size> {
  beside = Neighbors.of(slices, index)
  [beside.over, beside.under, some(index)].filter_map(it => it)
}
