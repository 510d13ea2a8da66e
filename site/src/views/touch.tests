import random
import test_tabs { BrowserTab, css, open_blank_tab }
import ../queue/helpers as queue_helpers { steady }
import ./helpers { paste_counts, reading, two_pileups, workers_shown }

with test_tabs

fn open_on_phone() -> BrowserTab {
  tab = open_blank_tab()
  tab.add_touch_screen()
  tab.resize(390, 800)
  tab.visit("/")
  tab
}

// The time on show, and the caliper's time.
fn place(tab: BrowserTab) -> (Text, Text) { (tab.texts(css("#period"))[0], reading(tab)[0]) }

const opening: (Text, Text) = ("Fri 11 Dec, 15:43 to Sat 12 Dec, 05:36", "Fri 11 Dec, 19:16")

fn top(tab: BrowserTab) -> F64 { tab.bounding_box(css("main")).y }

// Scrolls an element to the middle of the window, which leaves a finger room to swipe from it.
fn center(tab: BrowserTab, selector: Str) {
  tab.hover(css(selector))
  tab.scroll_by(css(selector), 0.0, tab.bounding_box(css(selector)).y - 400.0)
}

test "a swipe up from the strip or the chart scrolls the page, and changes nothing" {
  set_time_limit(2m)

  tab = open_on_phone()
  for (selector, across) in [("#overview", 0.3), ("#curves", 0.95)] {
    for drift in [0.0, -10.0] {
      center(tab, selector)
      x = tab.bounding_box(css(selector)).width * across
      tab.finger_down(css(selector), x, 40.0)
      before = top(tab)
      tab.finger_move(css(selector), x + drift, -60.0)
      tab.finger_up()
      expect top(tab) < before - 50.0
      expect place(tab) == opening
    }
  }
}

test "no swipe that scrolls the page changes what's being read, wherever and however it begins" {
  set_time_limit(3m)

  var rng = random.new(1)
  tab = open_on_phone()
  for selector in ["#workers input", "#flags", "#curves", "#rates", "#overview", ".ends"] {
    target = css(selector)
    for _ in 0..4 {
      center(tab, selector)
      box = tab.bounding_box(target)
      (x, y) = (box.width * (0.05 + 0.9 * rng.float()), box.height / 2.0)
      tab.finger_down(target, x, y)
      before = top(tab)

      // A thumb can roll sideways before it sets off. Much further, and the browser won't scroll.
      tab.finger_move(target, x + F64(rng.below(23) - 11), y)
      way = if before < -100.0 and rng.below(2) == 0 { 1.0 } else { -1.0 }
      tab.finger_move(target, x + F64(rng.below(41) - 20), y + 100.0 * way)
      tab.finger_up()
      expect (top(tab) - before) * way > 50.0
      expect place(tab) == opening and workers_shown(tab) == "1.0×"
    }
  }
}

test "nothing jumps while a finger on the strip or the chart may yet scroll" {
  tab = open_on_phone()
  for target in [css("#overview"), css("#curves")] {
    tab.finger_down(target, 100.0, 30.0)
    tab.finger_move(target, 104.0, 30.0)
    tab.finger_move(target, 104.0, 18.0)
    expect place(tab) == opening
    tab.cancel_touch()
  }
}

// Puts a finger down this fraction of the way across an element, and slides it to each of the rest.
fn slide(tab: BrowserTab, selector: Str, fractions: [F64]) {
  box = tab.bounding_box(css(selector))
  tab.finger_down(css(selector), box.width * fractions[0], box.height / 2.0)
  for fraction in fractions[1..] {
    tab.finger_move(css(selector), box.width * fraction, box.height / 2.0)
  }
}

test "a tap or a sideways drag still moves the caliper, the time on show and the sliders" {
  tab = open_on_phone()
  paste_counts(tab, steady(40, 100, 100))
  tab.click("Zoom in")
  expect place(tab) == ("Tue 5 Jan, 00:10 to 00:30", "Tue 5 Jan, 00:20")
  slide(tab, "#curves", [0.25])
  tab.finger_up()
  expect place(tab).1 == "Tue 5 Jan, 00:15"

  // A drag is followed as it goes, even back to where it began.
  slide(tab, "#curves", [0.5, 0.75, 0.5])
  expect place(tab).1 == "Tue 5 Jan, 00:20"
  tab.finger_up()
  slide(tab, "#overview", [0.4, 0.5])
  expect place(tab).0 == "Tue 5 Jan, 00:14 to 00:34"
  tab.finger_up()
  slide(tab, "#overview", [0.3])
  tab.finger_up()
  expect place(tab).0 == "Tue 5 Jan, 00:02 to 00:22"
  slide(tab, ".ends", [0.7, 1.0])
  tab.finger_up()
  slide(tab, "#workers input", [0.5, 1.0])
  tab.finger_up()
  expect place(tab).0 == "Tue 5 Jan, 00:02 to 00:40" and workers_shown(tab) == "10.0×"
}

test "a tap that slips a little up the chart still moves the caliper" {
  tab = open_on_phone()
  x = tab.bounding_box(css("#curves")).width * 0.95
  tab.finger_down(css("#curves"), x, 40.0)
  tab.finger_move(css("#curves"), x, 27.0)
  tab.finger_up()
  expect place(tab).1 == "Sat 12 Dec, 04:54"
}

test "two fingers zoom, and a touch that's taken over for scrolling moves nothing" {
  tab = open_blank_tab()
  tab.add_touch_screen()
  tab.visit("/")
  paste_counts(tab, two_pileups)
  tab.click("Show all")
  before = reading(tab)
  tab.finger_down("Caliper", 100.0, 100.0)
  tab.cancel_touch()
  expect reading(tab) == before
  tab.finger_down("Caliper", 300.0, 100.0)
  tab.finger_down("Caliper", 400.0, 100.0, finger: 2)
  tab.finger_move("Caliper", 500.0, 100.0, finger: 2)
  ends = ["First minute on show", "Last minute on show"].filter_map(end => tab.value(end).to_int())
  expect ends[1] - ends[0] == 120
}

test "a tap that slips a little up the strip still moves the time on show" {
  tab = open_on_phone()
  paste_counts(tab, steady(40, 100, 100))
  tab.click("Zoom in")
  center(tab, "#overview")
  x = tab.bounding_box(css("#overview")).width * 0.85
  tab.finger_down(css("#overview"), x, 40.0)
  tab.finger_move(css("#overview"), x, 27.0)
  tab.finger_up()
  expect place(tab).0 == "Tue 5 Jan, 00:20 to 00:40"
}

test "a touch that's interrupted after other counts open leaves a view that fits them" {
  tab = open_on_phone()
  tab.finger_down("Caliper", 100.0, 100.0)
  tab.press_in("Samples", "enter")
  tab.press_in("Sample that doesn't add up", "enter")
  tab.cancel_touch()
  expect place(tab) == ("Fri 11 Dec, 18:00 to Sat 12 Dec, 06:00", "Sat 12 Dec, 06:00")
}
