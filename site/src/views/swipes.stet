// Keeps a swipe that scrolls the page from changing what's being read.
//
// The browser takes a finger over for scrolling only once it has moved a little, and then cancels
// it. Until then the charts wait for it to go sideways. The sliders can't be made to wait, and a
// thumb can roll sideways before it sets off, so whatever a canceled finger did is put back too.
import ../drawing/viewport { Viewport }
import ../queue/workers { Workers }
import ../state/lens
import ../state/what_if

// A finger wobbles by fewer pixels than this.
const least_drag = 10.0

// Where a finger landed, and what was being read then.
data Landing {
  x: F64,
  y: F64,
  shown: Viewport,
  mark: Size,
  setting: Workers,
  has_gone_sideways: Bool = false,
}

var landing: Landing? = none

pub fn can_scroll(event: PointerEvent) -> Bool { event.touch or event.pen }

pub fn press(event: PointerEvent) {
  if not can_scroll(event) { return lift() }
  @landing = Landing {
    x: event.client_x,
    y: event.client_y,
    shown: lens.viewport,
    mark: lens.mark,
    setting: what_if.setting,
  }
}

// Call this as a pointer moves. Returns false while it may yet be a tap, or scroll the page.
pub fn is_dragging(event: PointerEvent) -> Bool {
  edit began = @landing else return true
  (across, down) = ((event.client_x - began.x).abs(), (event.client_y - began.y).abs())
  if across >= least_drag and across >= down { began.has_gone_sideways = true }
  began.has_gone_sideways
}

pub fn lift() { @landing = none }

pub fn cancel() {
  began = @landing.take() else return
  lens.show(Viewport(began.shown.from, began.shown.length(), lens.viewport.last_mark))
  lens.move_caliper(began.mark)
  what_if.choose(began.setting)
}
