import test_tabs { BrowserTab, css, wait }
import ../queue/helpers as queue_helpers { steady }
import ./helpers { move_caliper, open_with, points_of, reading }

with test_tabs

const tilt_switch = "Tilt away the average rate"

// 4,000 jobs pass through, and the backlog reaches 200 at mark 22.
const hiccup = steady(20, 100, 100) + steady(2, 100, 0) + steady(2, 100, 200) + steady(16, 100, 100)

fn arm_height(tab: BrowserTab) -> F64 {
  arm = points_of(tab, "#backlog-arm")
  arm[0].y - arm[1].y
}

test "tilting enlarges the gap, and the caliper still reads the same and ends on the curves" {
  tab = open_with(hiccup)
  move_caliper(tab, 22)
  level_height = arm_height(tab)
  tab.click(tilt_switch)
  wait(1s)
  expect tab.texts(css("#tilt-caption")) == ["Tilted by 100 a minute. Gaps are 20.0× as tall."]
  expect (arm_height(tab) / level_height).round() == 20.0
  expect reading(tab) == ["Tue 5 Jan, 00:22", "200 jobs", "about 1 min"]
  (arrived, departed) = (points_of(tab, ".curve.arrived"), points_of(tab, ".curve.departed"))
  expect arrived.all(point => point.y == arrived[0].y)
  expect points_of(tab, "#backlog-arm") == [departed[22], arrived[22]]
  expect points_of(tab, "#wait-arm") == [arrived[22], departed[23]]
}

test "a tilt that's undone halfway swings back to level" {
  tab = open_with(hiccup)
  level = points_of(tab, ".curve.departed")
  tab.click(tilt_switch)
  wait(400ms)
  expect points_of(tab, ".curve.departed") != level
  tab.click(tilt_switch)
  wait(1s)
  expect points_of(tab, ".curve.departed") == level
}
