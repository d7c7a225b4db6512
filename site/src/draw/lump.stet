// The cheese as it melts, from a cube to a puddle. `melt` runs from 0 to 1.
import math { tau }
import ../rules/plane { Plane, middle_of, ring }
import ../rules/space { Vector, half, outward, vector }
import ./block
import ./colors
import ./painter { Painter }

const columns = 120

// The shares of the lump's height at which its side changes slope.
const tiers = [0.0, 0.04, 0.1, 0.2, 0.35, 0.55, 0.78, 0.92, 0.98, 1.0]

const puddle_depth = 36.0
const up = outward(:top)

// The lump's top. No cheese is left above it.
pub fn surface(melt: F64) -> Plane {
  Plane { normal: up, offset: half - (2.0 * half - puddle_depth) * melt }
}

// A place on the lump's side, at an angle round it and a share of its height.
fn side(melt: F64, angle: F64, height: F64) -> Vector {
  // The corners go first, so the lump is a superellipse that gets rounder.
  power = 2.0 + 1.0 / (melt + 0.02)
  square = (angle.cos().abs().pow(power) + angle.sin().abs().pow(power)).pow(-1.0 / power)

  softness = melt.sqrt()
  runs = (5.0 * angle + 1.0).sin() + 0.7 * (8.0 * angle).sin() + 0.4 * (13.0 * angle + 2.0).sin()
  slump = (1.0 - height * (1.0 - melt * melt)).powi(4)
  shoulder = 0.05 * height.powi(16)
  radius = half * (square + softness * (slump * (0.2 + 0.045 * runs) + 0.012 * runs - shoulder))
  vector(radius * angle.cos(), (surface(melt).offset + half) * height - half, radius * angle.sin())
}

pub fn draw(painter: Painter, melt: F64) {
  rings = tiers.map(
    height => List.filled_by(columns, i => side(melt, tau * F64(i) / F64(columns), height))
  )
  if painter.lens.sees(:bottom) { painter.fill(rings[0], colors.cheese_shaded) }
  for i in 1..rings.size { draw_tier(painter, rings[i - 1], rings[i]) }
  if painter.lens.is_above(surface(melt)) { draw_top(painter, rings[rings.size - 1], melt) }
}

fn draw_tier(painter: Painter, lower: [Vector], upper: [Vector]) {
  for i in 0..columns {
    next = (i + 1) % columns
    facet = [lower[i], upper[i], upper[next], lower[next]]
    normal = (facet[2] - facet[0]).cross(facet[3] - facet[1]).normalize_or_zero()
    if normal.dot(painter.lens.eye() - facet[0]) <= 0.0 { continue }
    color = block.shade(painter.lens, normal)
    painter.fill(facet, color)

    // This hides the hairline between one facet and the next.
    painter.stroke_path(color, 1.0)
  }
}

fn draw_top(painter: Painter, edge: [Vector], melt: F64) {
  middle = middle_of(edge)
  across = painter.lens.bearing.right * half
  color = block.shade(painter.lens, up)
  painter.fill_blend(
    edge,
    (middle - across, color.mix(colors.cream, 0.2)),
    (middle + across, color.mix(colors.rind, 0.12)),
  )

  // Each bubble swells and fades a few times, and they die down at the end.
  heat = 4.0 * melt * (1.0 - melt)
  for i in 0..14 {
    (angle, reach) = (2.4 * F64(i), 205.0 * F64(i + 1).sqrt())
    age = (melt * 4.0 + 0.37 * F64(i)).floor_mod(1.0)
    bubble = ring(middle + vector(angle.cos(), 0.0, angle.sin()) * reach, up, 15.0 + 90.0 * age)
    painter.outline(bubble, colors.cream.faded((1.0 - age) * heat), 1.5)
  }
}
