import test_tabs { css, open_tab }

with test_tabs

test "the page opens on the sample week's worst pileup" {
  tab = open_tab("/")
  expect tab.texts(css("#curves + .times .day")) == ["Sat 12 Dec"]
  expect tab.count(css(".curve")) == 3
}

test "the shortcuts do what the guide says, but not while counts are being typed" {
  tab = open_tab("/")
  for _ in 0..2 { tab.press("n") }
  expect tab.is_visible("Pileup 5 of 5")
  tab.press("p")
  expect tab.is_visible("Pileup 4 of 5")
  for (key, shows_all) in [("a", true), ("i", false), ("o", true)] {
    tab.press(key)
    expect tab.is_disabled("Show all") == shows_all
  }

  tab.press("t")
  tab.click("Paste counts")
  tab.type("Counts", "time")
  tab.click("Cancel")
  expect tab.is_checked("Tilt away the average rate")
}

test "the page fits a phone" {
  tab = open_tab("/")
  tab.resize(360, 740)
  expect not tab.overflows_horizontally(css("html"))
  tab.click("Next pileup")
  tab.type("Workers", "100")
  expect tab.is_visible(css("#at-setting")) and not tab.overflows_horizontally(css("html"))
}

test "random use never breaks the page" {
  set_time_limit(120s)
  open_tab("/").run_random_steps(60)
}

test "the longest counts that are allowed can be opened, tilted and replayed" {
  set_time_limit(3m)

  // For 62 days, the workers stop for the first ten minutes of every hour.
  lines = List.filled_by(89_280, at => "{at},100,{if at % 60 < 10 { 0 } else { 120 }},0")
  tab = open_tab("/")
  tab.set_reduced_motion(true)
  tab.click("Paste counts")
  tab.add_file("long.csv", "text/csv", lines.join("\n").bytes)
  tab.drop_files(css(".drop-zone"), ["long.csv"])
  tab.click("Draw the curves")
  tab.click("Show all")
  tab.click("Tilt away the average rate")
  expect tab.texts(css("#pileups h2")) == ["1,488 pileups"]
  expect tab.texts(css("#tilt-caption")) == ["Tilted by 100 a minute. Gaps are 8928.0× as tall."]
  tab.type("Workers", "100")
  expect tab.texts(css("tbody tr:first-child .imagined span")) == ["1,000 jobs", "about 9 min 6 s"]
  expect tab.has_text(css("#enough"), "No setting is enough.")
  expect tab.texts(css("#on-time :is(strong, .imagined)"))
    == ["50.0% of jobs were on time", "Imagined: 91.6% in the replay with 10.0× workers."]
}
