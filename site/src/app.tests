import test_tabs { css, open_tab }
import ./queue/helpers as queue_helpers { steady }
import ./views/helpers { as_table, move_caliper, paste_table, reading, two_pileups }

with test_tabs

test "the page opens on the sample week's worst pileup" {
  tab = open_tab("/")
  expect tab.texts(css("#curves + .times .day")) == ["Sat 12 Dec"]
  expect tab.count(css(".curve")) == 3
}

const readme_example = """
  time,queued,finished,discarded
  2027-01-05 14:00,100,100,0
  2027-01-05 14:01,100,100,0
  2027-01-05 14:02,1400,200,0
  2027-01-05 14:03,50,200,0
  2027-01-05 14:04,50,200,0
  2027-01-05 14:05,50,200,0
  2027-01-05 14:06,50,200,0
  2027-01-05 14:07,50,200,0
  2027-01-05 14:08,50,200,0
  2027-01-05 14:09,50,200,0
  2027-01-05 14:10,50,200,0
  2027-01-05 14:11,100,100,0
  """

test "README.md's example runs as it's shown there" {
  tab = open_tab("/")
  paste_table(tab, readme_example)
  expect tab.texts(css("#diagnosis :is(h2, .badge)")) == ["Pileup 1 of 1", "Surge"]
  tab.click("Copy a summary to post")
  expect tab.copied()
    == "Deliveries lagged from Tue 5 Jan, 14:02 to 14:11, probably because more jobs arrived than usual. "
      + "The backlog reached 1,200 jobs, and the longest wait was about 6 min."
}

// The views' own tests begin at midnight, where a mark's number is also its time of day.
test "every time on the page runs from the first line's" {
  tab = open_tab("/")
  paste_table(tab, as_table(two_pileups + steady(5, 100, 0) + steady(5, 100, 400), first_hour: 9))
  expect tab.texts(css("tbody button")) == ["Tue 5 Jan, 10:00", "Tue 5 Jan, 12:30"]
  expect tab.texts(css("#forecast h3")) == ["Forecast, as of Tue 5 Jan, 13:10"]
  summary = tab.texts(css("blockquote"))[0]
  expect summary.starts_with("Deliveries lagged from Tue 5 Jan, 12:30 onward,")
  expect summary.ends_with(
    "The workers stopped for 5 min from Tue 5 Jan, 13:00. "
      + "The backlog should clear in 5 min, around 13:15, at the recent rates."
  )
  tab.click("Show all")
  expect tab.texts(css("#period")) == ["Tue 5 Jan, 09:00 to 13:10"]
  move_caliper(tab, 65)
  expect reading(tab)[0] == "Tue 5 Jan, 10:05"
  expect tab.is_visible("A post queued then left the queue around 10:12.")
  expect tab.is_visible("Jobs a minute, at 10:05")
  expect tab.has_text(css("blockquote"), "from Tue 5 Jan, 10:00 to 10:31,")
  paste_table(tab, as_table(steady(12, 9, 9) + steady(1, 6, 9), first_hour: 9))
  expect tab.has_text(css("#shortfall"), "negative by Tue 5 Jan, 09:13,")
}

test "the shortcuts do what the guide says, but not while counts are being typed" {
  tab = open_tab("/")
  for _ in 0..2 { tab.press("n") }
  expect tab.is_visible("Pileup 5 of 5")
  tab.press("p")
  expect tab.is_visible("Pileup 4 of 5")
  for (key, shows_all) in [("a", true), ("i", false), ("o", true)] {
    tab.press(key)
    expect tab.is_disabled("Show all") == shows_all
  }

  tab.press("t")
  tab.click("Paste counts")
  tab.type("Counts", "time")
  tab.click("Cancel")
  expect tab.is_checked("Tilt away the average rate")
}

test "the page fits a phone" {
  tab = open_tab("/")
  tab.resize(360, 740)
  expect not tab.overflows_horizontally(css("html"))
  tab.click("Next pileup")
  tab.type("Workers", "100")
  expect tab.is_visible(css("#at-setting")) and not tab.overflows_horizontally(css("html"))
}

test "random use never breaks the page" {
  set_time_limit(120s)
  open_tab("/").run_random_steps(60)
}

test "the longest counts that are allowed can be opened, tilted and replayed" {
  set_time_limit(3m)

  // For 62 days, the workers stop for the first ten minutes of every hour.
  lines = List.filled_by(89_280, at => "{at},100,{if at % 60 < 10 { 0 } else { 120 }},0")
  tab = open_tab("/")
  tab.set_reduced_motion(true)
  tab.click("Paste counts")
  tab.add_file("long.csv", "text/csv", lines.join("\n").bytes)
  tab.drop_files(css(".drop-zone"), ["long.csv"])
  tab.click("Draw the curves")
  tab.click("Show all")
  tab.click("Tilt away the average rate")
  expect tab.texts(css("#pileups h2")) == ["1,488 pileups"]
  expect tab.texts(css("#tilt-caption")) == ["Tilted by 100 a minute. Gaps are 8928.0× as tall."]
  tab.type("Workers", "100")
  expect tab.texts(css("tbody tr:first-child .imagined span")) == ["1,000 jobs", "about 9 min 6 s"]
  expect tab.has_text(css("#enough"), "No setting is enough.")
  expect tab.texts(css("#on-time :is(strong, .imagined)"))
    == ["50.0% of jobs were on time", "Imagined: 91.6% in the replay with 10.0× workers."]
}
