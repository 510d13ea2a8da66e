import test_tabs { BrowserTab, css, open_blank_tab }
import ./helpers {
  extent, move_caliper, open_with, paste_counts, point_across, points_of, reading, two_pileups,
}

with test_tabs

fn period(tab: BrowserTab) -> Text { tab.texts(css("#period"))[0].replace("Tue 5 Jan, ", "") }

// Shows 01:00 to 03:00, with the caliper in the middle.
fn open_zoomed() -> BrowserTab {
  tab = open_with(two_pileups)
  tab.click("Show all")
  move_caliper(tab, 120)
  tab.click("Zoom in")
  tab
}

test "the overview draws the whole backlog to scale" {
  tab = open_with(two_pileups)
  expect tab.texts(css("#peak")) == ["Whole backlog, up to 3,000 jobs"]
  skyline = points_of(tab, ".skyline")
  expect [60, 65, 70, 240].map(mark => skyline[mark].y) == [52.0, 29.0, 6.0, 15.2]
}

test "the buttons zoom around the caliper, and the slider both follows and leads" {
  tab = open_zoomed()
  expect period(tab) == "01:00 to 03:00"
  expect tab.value("Last minute on show") == "180"
  expect extent(tab, ".frame", 240.0) == [60.0, 180.0]
  tab.type("Last minute on show", "100")
  expect period(tab) == "01:00 to 01:40"
  expect reading(tab)[0] == "Tue 5 Jan, 01:40"
  tab.click("Zoom out")
  expect period(tab) == "00:20 to 01:40"
  tab.click("Show all")
  expect period(tab) == "00:00 to 04:00" and tab.is_disabled("Zoom out")
}

test "the frame is dragged by where it was held, until it's let go" {
  tab = open_zoomed()
  point_across(tab, "#overview", 0.375)
  tab.pointer_down()
  expect period(tab) == "01:00 to 03:00"
  point_across(tab, "#overview", 0.5)
  tab.pointer_up()
  point_across(tab, "#overview", 0.1)
  expect period(tab) == "01:30 to 03:30"
}

test "the wheel pans sideways, and otherwise leaves the view alone" {
  tab = open_zoomed()
  tab.scroll_by("Caliper", tab.bounding_box("Caliper").width / 4.0, 0.0)
  expect period(tab) == "01:30 to 03:30"
  tab.scroll_by("Caliper", 0.0, 50.0)
  expect period(tab) == "01:30 to 03:30"
}
