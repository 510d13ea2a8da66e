import test_tabs { css }
import ../queue/helpers as queue_helpers { calm_hour, steady }
import ./helpers { extent, open_with, reading, show_all, two_pileups }

with test_tabs

// The backlog changes by -3 a minute from 00:10 to 00:15, and then by +5 a minute.
const short = steady(10, 9, 9) + steady(5, 6, 7, discarded: 2) + steady(5, 14, 9)

test "the balance adds up, and follows the starting backlog, which is kept" {
  tab = open_with(two_pileups)
  expect tab.texts(css(".term strong")) == ["28,000", "24,600", "1,000", "2,400"]
  expect tab.is_visible("The oldest job that's still in the queue has waited at least 23 min.")
  tab.type("Starting backlog", "50")
  tab.press("enter")
  tab.reload()
  expect tab.texts(css(".term strong"))[3] == "2,450"
  tab.type("Starting backlog", "-1")
  tab.press("enter")
  expect tab.texts(css(".term strong"))[3] == "2,450"
}

test "counts that make the backlog negative are flagged, there and in a warning" {
  tab = open_with(short, starting_backlog: 6)
  expect tab.texts(css("#shortfall"))
    == ["The backlog is negative by Tue 5 Jan, 00:13, and falls as low as -9 jobs."]
  tab.click("Show where")
  expect reading(tab) == ["Tue 5 Jan, 00:13", "-3 jobs", "unknown"]
  expect tab.texts(css(".sum dd")) == ["6", "108", "111", "6"]

  // The chart is shaded from the last good mark to the next, which is 00:12 to 00:17.
  expect extent(tab, "#curves .negative", 20.0) == [12.0, 17.0]
}

test "the warning offers the least starting backlog that clears it" {
  tab = open_with(short, starting_backlog: 14)
  expect tab.count(css("#inconsistency")) == 1
  tab.click("Start with 15 jobs")
  expect tab.value("Starting backlog") == "15"
  expect tab.count(css("#inconsistency")) == 0 and tab.count(css(".negative")) == 0
}

test "mending a sample leaves the person's own counts alone" {
  tab = open_with(short, starting_backlog: 20)
  tab.click("Samples")
  tab.click("Sample that doesn't add up")
  expect not tab.is_visible("Copy a summary to post")
  tab.click(css("#inconsistency button:last-child"))
  expect tab.is_visible("Copy a summary to post")
  tab.reload()
  expect tab.value("Starting backlog") == "20"
}

test "a starting backlog is offered even for a shortfall that comes a day in" {
  tab = open_with(steady(1440, 100, 100) + steady(1, 100, 700) + calm_hour)
  expect tab.texts(css("#shortfall"))
    == ["The backlog is negative by Wed 6 Jan, 00:01, and falls as low as -600 jobs."]
  tab.click("Start with 600 jobs")
  expect tab.texts(css("tbody :is(td, th)"))
    == ["Tue 5 Jan, 00:00", "Began earlier", "24 h 1 min", "600 jobs", "about 6 min", "0"]
  show_all(tab)
  expect tab.texts(css("#on-time strong")) == ["4.3% of jobs were on time"]
}
