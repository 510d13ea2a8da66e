// Whether the average rate is tilted away. The chart swings over slowly, so that the eye can follow
// the curves and see that they're the same ones.

const swing_ms = 900.0

pub var is_on = false

// How far the chart has swung, from 0 to 1.
pub var amount = 0.0

pub fn toggle() {
  @is_on = not @is_on
  swing_to(if @is_on { 1.0 } else { 0.0 })
}

action swing_to(target: F64) {
  restart if running

  if not Window.matches_media("(prefers-reduced-motion: reduce)") {
    start = @amount
    began = await Window.next_frame()
    loop {
      progress = (await Window.next_frame() - began) / swing_ms
      if progress >= 1.0 { break }
      @amount = start + (target - start) * progress * progress * (3.0 - 2.0 * progress)
    }
  }

  @amount = target
}
