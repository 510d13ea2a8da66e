import random
import test_tabs { BrowserTab, css, open_blank_tab }
import ./helpers { reading, workers_shown }

with test_tabs

fn open_on_phone() -> BrowserTab {
  tab = open_blank_tab()
  tab.add_touch_screen()
  tab.resize(390, 800)
  tab.visit("/")
  tab
}

// The time on show, and the caliper's time.
fn place(tab: BrowserTab) -> (Text, Text) { (tab.texts(css("#period"))[0], reading(tab)[0]) }

const opening: (Text, Text) = ("Fri 11 Dec, 15:43 to Sat 12 Dec, 05:36", "Fri 11 Dec, 19:16")

fn top(tab: BrowserTab) -> F64 { tab.bounding_box(css("main")).y }

test "a swipe up from the strip or the chart scrolls the page, and changes nothing" {
  tab = open_on_phone()
  for (selector, across) in [("#overview", 0.3), ("#curves", 0.95)] {
    for drift in [0.0, -10.0] {
      x = tab.bounding_box(css(selector)).width * across
      tab.finger_down(css(selector), x, 40.0)
      before = top(tab)
      tab.finger_move(css(selector), x + drift, -60.0)
      tab.finger_up()
      expect top(tab) < before - 50.0
      expect place(tab) == opening
    }
  }
}

test "no swipe that scrolls the page changes what's being read, wherever and however it begins" {
  set_time_limit(3m)

  var rng = random.new(1)
  tab = open_on_phone()
  for selector in ["#workers input", "#flags", "#curves", "#rates", "#overview", ".ends"] {
    target = css(selector)
    for _ in 0..4 {
      box = tab.bounding_box(target)
      (x, y) = (box.width * (0.05 + 0.9 * rng.float()), box.height / 2.0)
      tab.finger_down(target, x, y)
      before = top(tab)

      // A thumb can roll sideways before it sets off, up or down the page.
      tab.finger_move(target, x + F64(rng.below(25) - 12), y)
      way = if before < -100.0 and rng.below(2) == 0 { 1.0 } else { -1.0 }
      tab.finger_move(target, x + F64(rng.below(61) - 30), y + 100.0 * way)
      tab.finger_up()
      expect (top(tab) - before) * way > 50.0
      expect place(tab) == opening and workers_shown(tab) == "1.0×"
    }
  }
}
