// The camera, and the ways that it moves.
import extra/gestures
import ../draw/camera { Camera }
import ./tween { tween }

pub var camera = Camera {}

// The player's hand always wins over a glide.
pub fn follow(motion: gestures.Motion) {
  glide_to.stop()
  @camera.drag(motion.dx, motion.dy)
  @camera.zoom_by(motion.scale)
}

pub action glide_to(goal: Camera, duration: Duration = 700ms) {
  restart if running

  // On a small screen, the control that asked for this is far below the stage.
  Window.scroll_into_view("stage")
  start = @camera
  await tween(duration, share => @camera = start.toward(goal, share))
}

pub fn start_over() {
  glide_to.stop()
  @camera = Camera {}
}
