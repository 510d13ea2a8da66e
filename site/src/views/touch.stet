// Decides whether a finger on the curves' panel is a tap, a sideways drag, or a swipe that scrolls
// the page. A swipe mustn't change what's being read.
//
// The browser takes a finger over for scrolling only once it has moved a little, and then cancels
// it. So the chart and the strip don't act on a pointer themselves, but pass what they would do to
// `press`, `drag` and `lift`, which hold it back while the finger may yet scroll. The sliders can't
// be made to wait, and a thumb can roll sideways before it sets off, so `Panel` also puts back
// whatever a canceled finger did.
import ../drawing/viewport { Viewport }
import ../queue/workers { Workers }
import ../state/lens
import ../state/what_if

// A finger wobbles by fewer pixels than this.
const least_drag = 10.0

// Where a finger landed, and what was being read then.
data Finger {
  x: F64,
  y: F64,
  shown: Viewport,
  mark: Size,
  setting: Workers,
  has_gone_sideways: Bool = false,
}

// The latest to land. It's none once any pointer is lifted, and while a mouse is in use.
var finger: Finger? = none

live may_yet_scroll = @finger is some(latest) and not latest.has_gone_sideways

// Pointer events bubble up to this from all that's in it, after their own handlers have run. It has
// no `on.pointermove`, which would capture the pointer and so take the clicks from its buttons.
pub view Panel(children: view(), ...section) {
  <section
    on.pointerdown={remember(event)}
    on.pointerup={@finger = none}
    on.pointercancel={put_back()}
    ...
  >
    children()
  </section>
}

// A mouse acts as soon as it's pressed.
pub fn press(event: PointerEvent, act: fn()) {
  if not can_scroll(event) { act() }
}

// Call this as a pointer that's down moves. A finger acts only once it has gone sideways.
pub fn drag(event: PointerEvent, act: fn()) {
  track(event)
  if not @may_yet_scroll { act() }
}

// A finger that neither dragged nor scrolled was a tap, even if it slipped a little, and acts now.
pub fn lift(event: PointerEvent, act: fn()) {
  track(event)
  if @may_yet_scroll { act() }
}

fn can_scroll(event: PointerEvent) -> Bool { event.touch or event.pen }

fn remember(event: PointerEvent) {
  @finger = if can_scroll(event) {
    Finger {
      x: event.client_x,
      y: event.client_y,
      shown: lens.viewport,
      mark: lens.mark,
      setting: what_if.setting,
    }
  } else {
    none
  }
}

fn track(event: PointerEvent) {
  edit latest = @finger else return
  (across, down) = ((event.client_x - latest.x).abs(), (event.client_y - latest.y).abs())
  if across >= least_drag and across >= down { latest.has_gone_sideways = true }
}

fn put_back() {
  canceled = @finger.take() else return

  // Other counts may have opened since it landed, so its viewport is fitted to those that are open.
  lens.show(Viewport(canceled.shown.from, canceled.shown.length(), lens.viewport.last_mark))
  lens.move_caliper(canceled.mark)
  what_if.choose(canceled.setting)
}
