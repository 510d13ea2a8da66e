import test_tabs { css }
import ../queue/helpers as queue_helpers { steady }
import ./helpers { move_caliper, open_with, point_across, points_of, reading, two_pileups }

with test_tabs

test "the caliper reads the backlog and the wait, and shows its sum" {
  tab = open_with(two_pileups)
  move_caliper(tab, 65)
  expect reading(tab) == ["Tue 5 Jan, 01:05", "1,500 jobs", "about 7 min 30 s"]
  expect tab.texts(css(".tag")) == ["about 7 min 30 s", "1,500 jobs"]
  expect tab.is_visible("A post queued then left the queue around 01:12.")
  move_caliper(tab, 120)
  expect reading(tab) == ["Tue 5 Jan, 02:00", "0 jobs", "no wait"]
  expect tab.texts(css(".sum dd")) == ["0", "16,000", "15,000", "1,000"]
}

test "a post that leaves after midnight is given its day" {
  surge = steady(20, 800, 200) + steady(120, 100, 200)
  tab = open_with(steady(1410, 100, 100) + surge + steady(10, 100, 100))
  move_caliper(tab, 1430)
  expect reading(tab) == ["Tue 5 Jan, 23:50", "12,000 jobs", "about 1 h"]
  expect tab.is_visible("A post queued then left the queue around Wed 6 Jan, 00:50.")
}

test "a post that's still waiting at the end gets only a minimum" {
  tab = open_with(two_pileups)
  move_caliper(tab, 216)
  expect reading(tab) == ["Tue 5 Jan, 03:36", "480 jobs", "about 24 min"]
  expect tab.count(css(".arm.open")) == 0
  tab.press("right")
  expect reading(tab) == ["Tue 5 Jan, 03:37", "560 jobs", "at least 23 min"]
  expect tab.attribute(css("#wait-arm"), "class")?.contains("open") == true
  tab.press("end")
  tab.press("right")
  expect reading(tab) == ["Tue 5 Jan, 04:00", "2,400 jobs", "still waiting"]
}

test "the caliper's arms end on the curves" {
  // With only the surge, all of these 40 minutes are on show.
  tab = open_with(two_pileups[55..95])
  move_caliper(tab, 9)
  (arrived, departed) = (points_of(tab, ".curve.arrived"), points_of(tab, ".curve.departed"))
  expect reading(tab)[1..] == ["1,200 jobs", "about 6 min"]
  expect points_of(tab, "#backlog-arm") == [departed[9], arrived[9]]
  expect points_of(tab, "#wait-arm") == [arrived[9], departed[15]]

  // In all, 8,000 jobs arrive.
  pixels_per_job = (arrived[0].y - arrived[40].y) / 8000.0
  expect (departed[9].y - arrived[9].y - 1200.0 * pixels_per_job).abs() < 0.2
}

test "the caliper follows a drag, stops at the edge, and stays where it's let go" {
  tab = open_with(two_pileups[55..95])
  point_across(tab, "#curves", 0.25)
  tab.pointer_down()
  expect reading(tab)[0] == "Tue 5 Jan, 00:10"
  point_across(tab, "#curves", 1.1)
  expect reading(tab)[0] == "Tue 5 Jan, 00:40"
  point_across(tab, "#curves", 0.5)
  tab.pointer_up()
  point_across(tab, "#curves", 0.75)
  expect reading(tab)[0] == "Tue 5 Jan, 00:20"
}
