// What the pointer and the keys do on the main chart.
import extra/gestures
import ../state/lens
import ./touch

// This tells a pinch from a drag, and follows the pinch.
var pointers = gestures.Pointers.new()

// The view changes by whole minutes. These keep what was rounded off a zoom and a pan, so that the
// small steps of a gesture add up.
var spare_scale = 1.0
var drift = 0.0

pub fn press(event: PointerEvent) {
  if event.button != 0 { return }
  @pointers.press(event)
  touch.press(event, () => place_caliper(event))
}

pub fn move(event: PointerEvent) {
  motion = @pointers.move(event) else return
  if motion.pointer_count > 1 {
    follow(motion, event.width)
  } else {
    touch.drag(event, () => place_caliper(event))
  }
}

pub fn lift(event: PointerEvent) {
  if @pointers.count() == 1 { touch.lift(event, () => place_caliper(event)) }

  // `pointers` reports no move of just a few pixels, so the caliper catches up with one here.
  if @pointers.lift(event) { place_caliper(event) }
}

pub fn cancel(event: PointerEvent) { @pointers.cancel(event) }

// A plain turn of the wheel is left to scroll the page.
pub fn turn_wheel(event: PointerEvent) {
  motion = gestures.wheel(event)
  if motion.scale == 1.0 and motion.dx.abs() <= motion.dy.abs() { return }
  event.prevent_default()
  follow(motion, event.width)
}

fn follow(motion: gestures.Motion, width: F64) {
  scale = motion.scale * @spare_scale
  wanted = F64(lens.viewport.length()) / scale
  lens.zoom(scale, lens.viewport.mark_at(motion.x / width))
  length = lens.viewport.length()
  is_at_limit = (F64(length) - wanted).abs() > 0.5
  @spare_scale = if is_at_limit { 1.0 } else { F64(length) / wanted }

  @drift -= motion.dx / width * F64(length)
  lens.pan(@drift.round().to_int_clamped(-length, length))
  @drift -= @drift.round()
}

fn place_caliper(event: PointerEvent) {
  lens.move_caliper(lens.viewport.mark_at(event.x / event.width))
}

pub fn press_key(event: KeyEvent) {
  if event.alt or event.ctrl or event.meta { return }
  step = if event.shift { 10 } else { 1 }
  lens.move_caliper(match event.key {
    "ArrowLeft" | "ArrowDown" => lens.mark - step
    "ArrowRight" | "ArrowUp" => lens.mark + step
    "PageDown" => lens.mark - 60
    "PageUp" => lens.mark + 60
    "Home" => 0
    "End" => lens.viewport.last_mark
    else => return
  })

  event.prevent_default()
}
