// A worm's face, which always looks at the player.
import browser
import math { pi }
import vectors { vec2 }
import ../rules/outline { Spot }
import ./colors
import ./painter { Painter }

// A worm that was traced to its exit gapes, and one that got away grins.
pub fn draw(painter: Painter, middle: Spot, radius: F64, is_caught: Bool) {
  glance = if is_caught { vec2(0.0, 0.0) } else { vec2(0.1, 0.04) }
  for side in [-1.0, 1.0] {
    eye = middle + vec2(0.36 * side, -0.2) * radius
    painter.dot(eye, 0.3 * radius, colors.cream)
    painter.dot(eye + glance * radius, 0.14 * radius, colors.ink)
  }

  if is_caught {
    painter.dot(middle + vec2(0.0, 0.45) * radius, 0.18 * radius, colors.ink)
  } else {
    painter.pen.begin_path()
    painter.pen.arc(middle.x, middle.y + 0.1 * radius, 0.45 * radius, 0.15 * pi, 0.85 * pi)
    painter.stroke_path(colors.ink, 0.11 * radius)
  }
}
