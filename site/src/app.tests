import test_tabs { css, open_tab }

with test_tabs

test "the page opens on the sample week's worst pileup" {
  tab = open_tab("/")
  expect tab.texts(css("#curves + .times .day")) == ["Sat 12 Dec"]
  expect tab.count(css(".curve")) == 3
}

test "the shortcuts do what the guide says, but not while counts are being typed" {
  tab = open_tab("/")
  for _ in 0..2 { tab.press("n") }
  expect tab.is_visible("Pileup 5 of 5")
  tab.press("p")
  expect tab.is_visible("Pileup 4 of 5")
  for (key, shows_all) in [("a", true), ("i", false), ("o", true)] {
    tab.press(key)
    expect tab.is_disabled("Show all") == shows_all
  }

  tab.press("t")
  tab.click("Paste counts")
  tab.type("Counts", "time")
  tab.click("Cancel")
  expect tab.is_checked("Tilt away the average rate")
}

test "the page fits a phone" {
  tab = open_tab("/")
  tab.resize(360, 740)
  expect not tab.overflows_horizontally(css("html"))
}

test "random use never breaks the page" {
  set_time_limit(120s)
  open_tab("/").run_random_steps(60)
}
