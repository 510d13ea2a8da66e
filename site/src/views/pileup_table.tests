import test_tabs { css, open_tab }
import ../queue/helpers as queue_helpers { hole, steady, the_surge }
import ./helpers { open_with, paste_counts, reading, set_workers, two_pileups }

with test_tabs

const surge: List<Text> = [
  "Tue 5 Jan, 01:00", "Surge", "31 min", "3,000 jobs", "about 15 min", "1,000",
]

const slowdown: List<Text> = [
  "Tue 5 Jan, 03:30", "Slowdown", "30 min so far", "2,400 jobs", "at least 24 min", "0",
]

test "each pileup has a row, which sorts by its figures and leads to the chart" {
  tab = open_with(two_pileups)
  expect tab.texts(css("tbody :is(td, th)")) == surge + slowdown
  tab.click(css("th button", text: "Peak backlog"))
  expect tab.texts(css("tbody :is(td, th)")) == slowdown + surge
  tab.click("Tue 5 Jan, 01:00")
  expect reading(tab)[0] == "Tue 5 Jan, 01:10" and tab.is_focused("Caliper")
}

test "a longer limit leaves out the shorter waits" {
  tab = open_with(two_pileups)
  tab.type("Count waits of at least", "30 minutes")
  expect tab.is_visible("0 pileups")
  expect tab.is_visible("These counts show no wait of 30 minutes or more.")
}

test "shorter counts replace the old ones everywhere" {
  tab = open_with(two_pileups)
  paste_counts(tab, steady(1, 0, 0))
  expect tab.is_visible("These counts show no wait that long.")
  expect reading(tab) == ["Tue 5 Jan, 00:00", "0 jobs", "no wait"]
}

test "above 1.0×, each row adds the replay's figures, and keeps the real ones" {
  tab = open_with(two_pileups)
  set_workers(tab, 20)
  expect tab.texts(css("tbody td:has(.replayed)")) == [
    "3,000 jobs replay: 1,000 jobs",
    "about 15 min replay: about 2 min 30 s",
    "2,400 jobs replay: 1,800 jobs",
    "at least 24 min replay: at least 18 min",
  ]
  expect tab.has_text(css("#replay-note"), "imagined, with 2.0× workers all along")
  set_workers(tab, 50)
  expect tab.texts(css("tbody .imagined span")) == ["0 jobs", "no wait", "0 jobs", "no wait"]
  set_workers(tab, 10)
  expect tab.texts(css("tbody :is(td, th)")) == surge + slowdown
  expect tab.count(css("#replay-note")) == 0
}

test "the sample week's Tuesday is replayed" {
  tab = open_tab("/")
  set_workers(tab, 20)
  expect tab.texts(css("tbody tr:nth-child(2) .imagined span")) == ["21,394 jobs", "about 22 min"]
}

test "a pileup with a hole has no replay figures, and its row says why" {
  rest = steady(10, 800, 200) + steady(30, 100, 200)
  tab = open_with(the_surge[..70] + steady(4, 0, 0) + rest)
  set_workers(tab, 20)
  expect tab.texts(css("tbody .imagined span")) == ["8,000 jobs", "about 20 min"]
  paste_counts(tab, the_surge[..70] + hole(5) + rest)
  set_workers(tab, 20)
  expect tab.texts(css("tbody .replayed"))
    == ["no replay: it has a hole", "no replay: it has a hole"]
}
