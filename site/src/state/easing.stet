// Calls `show` in each frame, with a share that starts gently from 0 and slows as it nears 1.
// Its caller shows the end, which is all that someone sees if they've asked for less motion.
pub fn ease(time: Duration, show: fn(F64)) {
  if Window.matches_media("(prefers-reduced-motion: reduce)") { return }
  start = await Window.next_frame()
  loop {
    now = await Window.next_frame()
    share = (now - start) / F64(time.ms())
    if share >= 1.0 { return }
    show(share * share * (3.0 - 2.0 * share))
  }
}
