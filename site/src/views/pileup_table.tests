import test_tabs { css }
import ../queue/helpers as queue_helpers { steady }
import ./helpers { morning, open_with, paste_counts, reading }

with test_tabs

const surge: List<Text> = [
  "Tue 5 Jan, 10:00", "Surge", "31 min", "3,000 jobs", "about 15 min", "1,000",
]

const slowdown: List<Text> = [
  "Tue 5 Jan, 12:30", "Slowdown", "30 min so far", "2,400 jobs", "at least 24 min", "0",
]

test "each pileup has a row, which sorts by its figures and leads to the chart" {
  tab = open_with(morning)
  expect tab.texts(css("tbody :is(td, th)")) == surge + slowdown
  tab.click(css("th button", text: "Peak backlog"))
  expect tab.texts(css("tbody :is(td, th)")) == slowdown + surge
  tab.click("Tue 5 Jan, 10:00")
  expect reading(tab)[0] == "Tue 5 Jan, 10:10" and tab.is_focused("Caliper")
}

test "a longer limit leaves out the shorter waits" {
  tab = open_with(morning)
  tab.type("Count waits of at least", "30 minutes")
  expect tab.is_visible("0 pileups")
  expect tab.is_visible("These counts show no wait of 30 minutes or more.")
}

test "shorter counts replace the old ones everywhere" {
  tab = open_with(morning)
  paste_counts(tab, steady(1, 0, 0))
  expect tab.is_visible("These counts show no wait that long.")
  expect reading(tab) == ["Tue 5 Jan, 09:00", "0 jobs", "no wait"]
}
