import test_tabs { css }
import ../queue/helpers as queue_helpers { steady }
import ./helpers { move_caliper, open_with, points_of, two_pileups }

with test_tabs

test "the strip draws each count to scale, and reads out the caliper's minute" {
  tab = open_with(two_pileups)
  tab.click("Show all")
  move_caliper(tab, 60)
  expect tab.texts(css("#minute li"))
    == ["Jobs a minute, at 01:00", "500 queued", "200 finished", "0 discarded"]

  // Each minute has two points, and the 1,000 discards are 60 pixels tall.
  expect points_of(tab, "#rates .queued")[120].y == 34.0
  expect points_of(tab, "#rates .finished")[120].y == 52.0
  expect points_of(tab, "#rates .discarded")[180].y == 4.0
}

test "a purge is picked out on the lower curve" {
  tab = open_with(two_pileups)
  tab.click("Show all")
  expect points_of(tab, ".curve.purged") == points_of(tab, ".curve.departed")[90..92]
}

test "a few discards during a stall aren't drawn as a purge" {
  expect points_of(open_with(steady(20, 100, 0, discarded: 1)), ".curve.purged").is_empty()
}
