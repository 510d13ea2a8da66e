import test_tabs { BrowserTab, css, wait }
import ../queue/helpers as queue_helpers { drained_surge, draining_surge, steady }
import ./helpers {
  move_caliper, open_with, paste_counts, point_across, points_of, reading, set_workers, two_pileups,
  workers_shown,
}

with test_tabs

fn parts_of_replay(tab: BrowserTab) -> Int {
  tab.count(css(".curve.replayed, .legend .imagined, #replay-reading"))
}

test "the setting goes from 1.0× to 10.0× in tenths, by keyboard or mouse" {
  tab = open_with(two_pileups)
  expect workers_shown(tab) == "1.0×" and tab.has_text(css("#workers"), "a struggling database")
  for (key, shown) in [("left", "1.0×"), ("right", "1.1×"), ("end", "10.0×"), ("left", "9.9×")] {
    tab.press_in("Workers", key)
    expect workers_shown(tab) == shown and tab.attribute("Workers", "aria-valuetext") == shown
  }

  point_across(tab, "#workers input", 0.5)
  tab.pointer_down()
  expect workers_shown(tab) == "5.5×"
}

test "the setting returns to 1.0× when other counts open, and isn't saved" {
  tab = open_with(two_pileups)
  set_workers(tab, 20)
  tab.type("Count waits of at least", "15 minutes")
  expect workers_shown(tab) == "2.0×"
  tab.reload()
  expect workers_shown(tab) == "1.0×"
  set_workers(tab, 20)
  paste_counts(tab, draining_surge)
  expect workers_shown(tab) == "1.0×" and tab.value("Workers") == "10"
  set_workers(tab, 20)
  tab.click("Samples")
  tab.click("Sample week")
  expect workers_shown(tab) == "1.0×"
}

test "above 1.0×, the caliper reads the replay beside the real counts" {
  tab = open_with(drained_surge)
  move_caliper(tab, 70)
  expect parts_of_replay(tab) == 0
  set_workers(tab, 20)
  expect parts_of_replay(tab) == 3
  expect reading(tab) == ["Tue 5 Jan, 01:10", "6,000 jobs", "about 30 min"]
  expect tab.texts(css("#replay-reading :is(h3, dd)"))
    == ["Imagined: replay with 2.0× workers", "4,000 jobs", "about 10 min"]
  expect tab.attribute("Caliper", "aria-valuetext")
    == "Tue 5 Jan, 01:10: 6,000 jobs, about 30 min. In the replay: 4,000 jobs, about 10 min"
}

test "the replay's curve is marked as imagined, follows the tilt, and moves no real curve" {
  // All of these 40 minutes are on show. At mark 15, 3,000 jobs wait, or 1,000 in the replay.
  tab = open_with(two_pileups[55..95])
  for _ in 0..2 {
    set_workers(tab, 10)
    (arrived, departed) = (points_of(tab, ".curve.arrived"), points_of(tab, ".curve.departed"))
    set_workers(tab, 20)
    expect tab.texts(css(".legend .imagined")) == ["Imagined: replay with 2.0× workers"]
    expect points_of(tab, ".curve.arrived") == arrived
    expect points_of(tab, ".curve.departed") == departed
    replayed = points_of(tab, ".curve.replayed")
    expect ((replayed[15].y - arrived[15].y) * 3.0 - (departed[15].y - arrived[15].y)).abs() < 0.4
    expect replayed[..=5] == arrived[..=5] and replayed[19..] == arrived[19..]
    tab.click("Tilt away the average rate")
    wait(1s)
  }
}

test "inconsistent counts have no replay until they're mended" {
  tab = open_with(steady(1, 100, 101) + draining_surge[1..], starting_backlog: 1)
  set_workers(tab, 20)
  tab.type("Starting backlog", "0")
  tab.press("enter")
  expect parts_of_replay(tab) == 0 and tab.is_disabled("Workers")
  expect tab.has_text(css("#workers"), "inconsistent, so they can't be replayed")
  tab.click("Start with 1 job")
  expect parts_of_replay(tab) == 3 and not tab.is_disabled("Workers")
}
