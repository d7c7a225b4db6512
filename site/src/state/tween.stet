// Calls `show` on each frame, with a number that eases from 0 to exactly 1. For someone who has
// asked for less motion, it goes straight to 1.
pub fn tween(duration: Duration, show: fn(F64)) {
  if not Window.matches_media("(prefers-reduced-motion: reduce)") {
    start = await Window.next_frame()
    var share = 0.0
    while share < 1.0 {
      show(share * share * (3.0 - 2.0 * share))
      now = await Window.next_frame()
      share = (now - start) / F64(duration.ms())
    }
  }

  show(1.0)
}
