// What the pointer and the keys do on the main chart.
import extra/gestures
import ../state/lens

var pointers = gestures.Pointers.new()

pub fn press(event: PointerEvent) {
  if event.button != 0 { return }
  @pointers.press(event)

  // A finger may be about to scroll, so it moves nothing until it's dragged or lifted.
  if not event.touch { place_caliper(event) }
}

pub fn move(event: PointerEvent) {
  if @pointers.move(event) is not none { place_caliper(event) }
}

pub fn lift(event: PointerEvent) {
  if @pointers.lift(event) { place_caliper(event) }
}

pub fn cancel(event: PointerEvent) { @pointers.cancel(event) }

fn place_caliper(event: PointerEvent) {
  lens.move_caliper(lens.viewport.mark_at(event.x / event.width))
}

pub fn press_key(event: KeyEvent) {
  if event.alt or event.ctrl or event.meta { return }
  step = if event.shift { 10 } else { 1 }
  lens.move_caliper(match event.key {
    "ArrowLeft" | "ArrowDown" => lens.mark - step
    "ArrowRight" | "ArrowUp" => lens.mark + step
    "PageDown" => lens.mark - 60
    "PageUp" => lens.mark + 60
    "Home" => 0
    "End" => lens.viewport.last_mark
    else => return
  })

  event.prevent_default()
}
