// What an oval's shape says about its tunnel. This sees only what the player sees.
import ./slice { Oval }
import ./space { Vector, distance, half }
import ./tunnel

const tunnel_width = 2.0 * F64(tunnel.radius)

// A round tube that leans by some angle is stretched by 1 / cos(angle), along the way that it
// leans.
pub data Slant { stretch: F64, long_axis: Vector }

pub type Reading = cut_off | grazed | lengthwise | bent | crossing(Slant)

pub fn Reading.of(oval: Oval, normal: Vector) -> Reading {
  if oval.edge.any(place => place.max_abs_component() > half - 0.01) { return :cut_off }
  span = longest_span(oval.edge)
  long_axis = span.normalize_or_zero()
  width = extent(oval.edge, normal.cross(long_axis))
  if width < 0.97 * tunnel_width { return :grazed }
  if span.length() > 2.4 * tunnel_width { return :lengthwise }
  if width > 1.08 * tunnel_width { return :bent }
  :crossing(Slant { stretch: max(span.length() / width, 1.0), long_axis })
}

fn longest_span(edge: [Vector]) -> Vector {
  var longest = space.origin
  for a in edge {
    for b in edge {
      if distance(a, b) > longest.length() { longest = b - a }
    }
  }

  longest
}

fn extent(edge: [Vector], direction: Vector) -> F64 {
  along = edge.map(place => place.dot(direction)).sorted()
  along[along.size - 1] - along[0]
}

// How far the tunnel leans from going straight through, to the nearest five degrees.
pub fn Slant.degrees(self) -> Int {
  5 * ((1.0 / @stretch).acos().to_degrees() / 5.0).round().to_int_clamped(0, 18)
}

// A tunnel that ran in either of these directions would leave the same oval.
pub fn Slant.directions(self, normal: Vector) -> [Vector; 2] {
  through = normal / @stretch
  aside = @long_axis * (1.0 - @stretch.powi(-2)).sqrt()
  [through + aside, through - aside]
}

pub fn Reading.sentence(self) -> Text {
  match self {
    :cut_off => "It runs off the edge, so the knife went through one of the holes."
    :grazed => "Narrower than a tunnel, so the knife only grazed this one."
    :lengthwise => "Very long: the tunnel runs almost along the slice here."
    :bent => "Bean-shaped: the tunnel is bending here."
    :crossing(slant) if slant.stretch < 1.05 => "Round: the tunnel goes almost straight through."
    :crossing(slant) => {
      "Stretched {slant.stretch.to_fixed(1)}×: the tunnel leans about {slant.degrees()}°, toward one end or the other."
    }
  }
}
