// What the page's animations share.

pub fn is_reduced() -> Bool { Window.matches_media("(prefers-reduced-motion: reduce)") }

// Calls `step` at each frame with the share of the time that has passed, and last of all with 1.
pub fn over(seconds: F64, step: fn(F64)) {
  if is_reduced() { return step(1.0) }
  start = await Window.next_frame()
  var share = 0.0
  while share < 1.0 {
    now = await Window.next_frame()
    share = min((now - start) / (1000.0 * seconds), 1.0)
    step(share)
  }
}
