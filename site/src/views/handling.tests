import test_tabs { BrowserTab, css, open_blank_tab }
import ./helpers { reading }

with test_tabs

fn open_on_phone() -> BrowserTab {
  tab = open_blank_tab()
  tab.add_touch_screen()
  tab.resize(390, 800)
  tab.visit("/")
  tab
}

// The time on show, and the caliper's time.
fn place(tab: BrowserTab) -> (Text, Text) { (tab.texts(css("#period"))[0], reading(tab)[0]) }

const opening: (Text, Text) = ("Fri 11 Dec, 15:43 to Sat 12 Dec, 05:36", "Fri 11 Dec, 19:16")

fn top(tab: BrowserTab) -> F64 { tab.bounding_box(css("main")).y }

test "a swipe up from the strip or the chart scrolls the page, and changes nothing" {
  tab = open_on_phone()
  for (selector, across) in [("#overview", 0.3), ("#curves", 0.95)] {
    for drift in [0.0, -10.0] {
      x = tab.bounding_box(css(selector)).width * across
      tab.finger_down(css(selector), x, 40.0)
      before = top(tab)
      tab.finger_move(css(selector), x + drift, -60.0)
      tab.finger_up()
      expect top(tab) < before - 50.0
      expect place(tab) == opening
    }
  }
}
