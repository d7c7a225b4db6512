// These are few enough that discs often coincide, or just touch.
type Pixels = Int where 0 <= it <= 8

fn disc(sizes: (Pixels, Pixels, Pixels)) -> Disc {
  Disc { middle: vec2(F64(sizes.0), F64(sizes.1)), radius: F64(sizes.2) / 2.0 }
}

fn overlaps(one: Disc, others: [Disc], slack: F64) -> Bool {
  others.any(other => (one.middle - other.middle).length() < one.radius + other.radius - slack)
}

test "a disc moves to the nearest clear spot" (
  first: (Pixels, Pixels, Pixels),
  rest: List<(Pixels, Pixels, Pixels)>,
) {
  (wanted, others) = (disc(first), rest.map(disc))
  moved = clear_of(wanted, others)
  expect moved.radius == wanted.radius and not overlaps(moved, others, 0.02)
  for x in -8..=16 {
    for y in -8..=16 {
      middle = vec2(F64(x), F64(y))
      if (middle - wanted.middle).length() < (moved.middle - wanted.middle).length() - 0.02 {
        expect overlaps(Disc { ..wanted, middle }, others, 0.0)
      }
    }
  }
}
