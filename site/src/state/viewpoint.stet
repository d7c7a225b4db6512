// The camera, and the ways that it moves.
import extra/gestures
import ../draw/camera { Camera }

pub var camera = Camera {}

pub fn follow(motion: gestures.Motion) {
  @camera.drag(motion.dx, motion.dy)
  @camera.zoom_by(motion.scale)
}
