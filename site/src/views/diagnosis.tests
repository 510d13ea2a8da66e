import test_tabs { BrowserTab, css, open_tab }
import ../queue/helpers as queue_helpers { calm_hour, hole, steady }
import ./helpers {
  extent, open_with, paste_counts, paste_table, reading, two_pileups, unclear_pileup,
}

with test_tabs

test "the arrows step through the pileups, and each shows the rates behind its label" {
  tab = open_with(two_pileups)
  expect tab.texts(css("#diagnosis :is(h2, .badge)")) == ["Pileup 2 of 2", "Slowdown"]
  expect tab.texts(css(".work :is(strong, small)"))
    == ["20 a minute", "0.2× the usual 100 a minute"]
  expect tab.is_disabled("Next pileup") and tab.count(css(".advice")) == 0
  tab.click("Previous pileup")
  expect tab.texts(css("#diagnosis :is(h2, .badge)")) == ["Pileup 1 of 2", "Surge"]
  expect tab.texts(css(".gauge strong")) == ["500 a minute", "200 a minute"]
  expect tab.attribute(css(".work .bar"), "style") == "width: 40%;"
  expect reading(tab) == ["Tue 5 Jan, 01:10", "3,000 jobs", "about 15 min"]
}

test "arrivals and work are each compared with their own usual rate" {
  tab = open_with(steady(60, 100, 80, discarded: 20) + steady(20, 300, 40))
  expect tab.texts(css(".gauge small"))
    == ["3.0× the usual 100 a minute", "0.5× the usual 80 a minute"]
}

test "the usual arrivals are the jobs that were queued, however many left" {
  tab = open_with(steady(20, 100, 80) + steady(40, 100, 20))
  shown = css("#diagnosis :is(.badge, .arrivals small)")
  expect tab.texts(shown) == ["Slowdown", "1.0× the usual 100 a minute"]
  paste_counts(tab, steady(60, 25, 25) + steady(60, 100, 25))
  expect tab.texts(shown) == ["Surge", "4.0× the usual 25 a minute"]
}

test "the notch stays on its gauge when the usual work is the highest rate" {
  tab = open_with(steady(1, 20, 100) + steady(30, 50, 10), starting_backlog: 80)
  expect tab.attribute(css(".work .notch"), "style") == "left: 100%;"
  expect tab.attribute(css(".arrivals .bar"), "style") == "width: 50%;"
}

test "a steady overload shows that both rates were as usual" {
  tab = open_with(steady(60, 120, 100))
  expect tab.texts(css("#diagnosis :is(.badge, .gauge small)"))
    == ["Cause unclear", "1.0× the usual 120 a minute", "1.0× the usual 100 a minute"]
  expect tab.texts(css("blockquote"))[0]
    == "Deliveries lagged from Tue 5 Jan, 00:05 onward. "
      + "The backlog reached 1,200 jobs, and the longest wait was at least 10 min. "
      + "The backlog isn't clearing at the recent rates."
}

test "the page names a change of 5%, but not one of 4%" {
  tab = open_with(calm_hour + steady(180, 105, 100), starting_backlog: 100)
  expect tab.texts(css("#diagnosis .badge")) == ["Surge"]
  paste_counts(tab, calm_hour + steady(180, 104, 100), starting_backlog: 100)
  expect tab.texts(css("#diagnosis .badge")) == ["Cause unclear"]
  expect not tab.has_text(css("blockquote"), "because")
}

test "an unclear pileup keeps its place, says what would help, and has no cause in its summary" {
  tab = open_with(unclear_pileup)
  for place in ["#diagnosis .badge", "tbody .badge"] {
    expect tab.texts(css(place)) == ["Cause unclear"]
  }

  expect tab.has_text(css(".advice"), "counts that begin before the trouble, or a longer limit")
  tab.click("Copy a summary to post")
  expect tab.copied()
    == "Deliveries lagged from Tue 5 Jan, 01:01 to 01:36. "
      + "The backlog reached 800 jobs, and the longest wait was about 16 min."
}

test "an hour from the middle of an outage has no cause, and no usual figures" {
  tab = open_with(steady(20, 100, 80) + steady(40, 70, 20), starting_backlog: 500)
  expect tab.texts(css("#diagnosis :is(.badge, .gauge strong)"))
    == ["Cause unclear", "80 a minute", "20 a minute"]
  expect not tab.has_text(css("#diagnosis"), "usual") and tab.count(css(".notch")) == 0
  expect tab.is_visible(css(".advice"))
  expect tab.texts(css("blockquote"))[0]
    == "Deliveries lagged from Tue 5 Jan, 00:00 onward. "
      + "The backlog reached 2,900 jobs, and the longest wait was at least 41 min. "
      + "The backlog isn't clearing at the recent rates."
}

test "if it was never calm, stopped workers are named but slow ones aren't" {
  tab = open_with(steady(60, 100, 25))
  expect tab.texts(css("tbody :is(td, th)"))
    == ["Tue 5 Jan, 00:00", "Cause unclear", "1 h so far", "4,500 jobs", "at least 45 min", "0"]
  paste_counts(tab, steady(60, 100, 0))
  expect tab.texts(css("tbody :is(td, th)"))
    == ["Tue 5 Jan, 00:00", "Slowdown", "1 h so far", "6,000 jobs", "at least 59 min", "0"]
  expect not tab.has_text(css("#diagnosis"), "usual") and tab.count(css(".notch, .advice")) == 0
}

test "a longer limit finds the cause in a queue that always has some wait" {
  tab = open_with(steady(30, 100, 100) + steady(60, 100, 25), starting_backlog: 200)
  expect tab.texts(css("#diagnosis .badge, tbody .badge")) == ["Cause unclear", "Cause unclear"]
  tab.type("Count waits of at least", "15 minutes")
  expect tab.texts(css("#diagnosis .badge, tbody .badge")) == ["Slowdown", "Slowdown"]
}

test "a pileup from before the counts is given no cause" {
  tab = open_with(steady(60, 100, 200), starting_backlog: 6000)
  expect tab.texts(css("#diagnosis .badge")) == ["Began earlier"]
  expect tab.count(css(".gauge")) == 0
}

test "a stop is given in the explanation and the summary" {
  (surge, recovery) = (calm_hour + steady(30, 400, 200), steady(60, 100, 200))
  tab = open_with(surge + steady(5, 100, 0) + recovery)
  expect tab.texts(css("#diagnosis :is(.badge, .stop)"))
    == ["Surge + slowdown", "The workers stopped for 5 min from Tue 5 Jan, 01:30."]
  tab.click("Copy a summary to post")
  expect tab.copied()
    == "Deliveries lagged from Tue 5 Jan, 01:01 onward, "
      + "probably because more jobs arrived than usual, and the workers slowed down. "
      + "The backlog reached 6,500 jobs, and the longest wait was at least 35 min. "
      + "The workers stopped for 5 min from Tue 5 Jan, 01:30. "
      + "The backlog should clear in 5 min, around 02:40, at the recent rates."
  paste_counts(tab, surge + steady(4, 100, 0) + recovery)
  expect tab.texts(css("#diagnosis .badge")) == ["Surge"]
  expect not tab.has_text(css("#diagnosis"), "stopped")
}

test "a surge that only its busiest minutes show is given in the explanation, and named to post" {
  surge = steady(10, 400, 110) + steady(120, 100, 110)
  tab = open_with(calm_hour + surge + steady(15, 100, 0) + steady(32, 100, 200) + calm_hour)
  expect tab.texts(css("#diagnosis :is(.badge, .burst, .stop, blockquote)")) == [
    "Surge + slowdown",
    "At their busiest, arrivals averaged 300 a minute for 15 min from Tue 5 Jan, 01:00.",
    "The workers stopped for 15 min from Tue 5 Jan, 03:10.",
    "Deliveries lagged from Tue 5 Jan, 01:00 to 03:56, "
      + "probably because more jobs arrived than usual, and the workers slowed down. "
      + "The backlog reached 3,200 jobs, and the longest wait was about 31 min. "
      + "The workers stopped for 15 min from Tue 5 Jan, 03:10.",
  ]
}

test "the busiest minutes are given only when nothing else names the arrivals" {
  shown = css("#diagnosis :is(.badge, .burst)")
  stop = steady(15, 100, 0) + steady(120, 100, 105)
  tab = open_with(calm_hour + stop + steady(10, 400, 105) + steady(77, 100, 150))
  expect tab.texts(shown) == [
    "Surge + slowdown",
    "At their busiest, arrivals averaged 300 a minute for 15 min from Tue 5 Jan, 03:10.",
  ]
  standing = steady(5, 400, 100) + steady(400, 100, 100) + steady(1, 101, 100)
  recovery = steady(15, 100, 200) + steady(1, 100, 101)
  paste_counts(tab, calm_hour + standing + recovery + calm_hour)
  expect tab.texts(shown) == [
    "Surge",
    "At their busiest, arrivals averaged 200 a minute for 15 min from Tue 5 Jan, 01:00.",
  ]
  paste_counts(tab, calm_hour + steady(20, 400, 100))
  expect tab.texts(shown) == ["Surge"]
}

test "a pileup that began earlier still gives its stop" {
  minutes = steady(47, 100, 200) + steady(45, 100, 0) + steady(48, 100, 200)
  tab = open_with(minutes, starting_backlog: 5000)
  expect tab.texts(css("#diagnosis :is(.badge, .stop, blockquote)")) == [
    "Began earlier",
    "The workers stopped for 45 min from Tue 5 Jan, 00:47.",
    "Deliveries lagged from Tue 5 Jan, 00:00 to 02:19, "
      + "probably because jobs had piled up before the counts began. "
      + "The backlog reached 5,000 jobs, and the longest wait was about 47 min. "
      + "The workers stopped for 45 min from Tue 5 Jan, 00:47.",
  ]
}

test "a stop is timed from its pileup's start, even if the work ceased before that" {
  tab = open_with(calm_hour + steady(60, 100, 0, discarded: 80) + steady(12, 100, 200) + calm_hour)
  expect tab.texts(css("#diagnosis :is(h2, .badge, .stop)"))
    == ["Pileup 1 of 1", "Slowdown", "The workers stopped for 56 min from Tue 5 Jan, 01:04."]
  expect tab.has_text(css("blockquote"), "lagged from Tue 5 Jan, 01:04 to 02:11,")
}

test "a stop that outlasts the counts isn't said to be over" {
  expect open_with(steady(60, 100, 0)).texts(css(".stop"))
    == ["The workers stopped for 1 h from Tue 5 Jan, 00:00, until the counts end."]
}

test "a pileup with a hole says so, and has no cause, stop or rates until the lines are given" {
  (before, after) = (steady(120, 100, 100), calm_hour)
  tab = open_with(before + hole(60) + after, starting_backlog: 20)
  expect tab.texts(css("#diagnosis :is(.badge, p)")) == [
    "Cause unclear",
    "The counts have holes for 60 minutes of this pileup, so its figures may be off.",
    hole_advice,
    "Because of its holes, this pileup gets no replay figures, suggested setting or forecast.",
  ]
  tab.click("Copy a summary to post")
  expect tab.copied()
    == "Deliveries lagged from Tue 5 Jan, 01:59 to 03:01. "
      + "The backlog reached 20 jobs, and the longest wait was about 1 h. "
      + "The counts have holes for 60 minutes of this pileup, so its figures may be off."
  paste_counts(tab, before + steady(60, 0, 0) + after, starting_backlog: 20)
  expect tab.texts(css("#diagnosis :is(.badge, .stop, .holes, .advice)"))
    == ["Slowdown", "The workers stopped for 1 h from Tue 5 Jan, 02:00."]
}

test "a pileup that began earlier and has a hole says both, and gives no stop" {
  minutes = steady(20, 100, 200) + hole(7) + steady(9, 100, 0) + steady(45, 100, 200)
  tab = open_with(minutes, starting_backlog: 5600)
  expect tab.texts(css("#diagnosis :is(.badge, p)")) == [
    "Began earlier",
    "It had built up before the counts began, so they can't show its cause.",
    "The counts have holes for 7 minutes of this pileup, so its figures may be off.",
    hole_advice,
    "Because of its holes, this pileup gets no replay figures, suggested setting or forecast.",
  ]
  expect tab.has_text(css("blockquote"), "holes for 7 minutes")
  expect not tab.has_text(css("blockquote"), "stopped")
}

test "with a longer limit, a pileup still has the stop and the purge that ended it" {
  purge = steady(10, 100, 0) + steady(1, 100, 100, discarded: 25_000)
  tab = open_with(calm_hour + steady(120, 300, 100) + purge + calm_hour)
  tab.type("Count waits of at least", "60 minutes")
  expect tab.texts(css("tbody :is(td, th)")) == [
    "Tue 5 Jan, 01:06", "Surge + slowdown", "2 h 5 min", "25,000 jobs", "about 1 h 29 min",
    "25,000",
  ]
  expect tab.texts(css(".stop")) == ["The workers stopped for 10 min from Tue 5 Jan, 03:00."]
}

test "with a longer limit, waits that run through a hole aren't blamed on the workers" {
  calm = steady(60, 10, 10)
  tab = open_with(calm + steady(55, 10, 0) + hole(10) + steady(1, 10, 560) + calm)
  tab.type("Count waits of at least", "60 minutes")
  warning = "The counts have holes for 10 minutes of this pileup, so its figures may be off."
  expect tab.texts(css("#diagnosis :is(.badge, .stop, .holes, blockquote)")) == [
    "Cause unclear",
    warning,
    "Deliveries lagged from Tue 5 Jan, 01:00 to 02:06. "
      + "The backlog reached 550 jobs, and the longest wait was about 1 h 4 min. {warning}",
  ]
}

test "a pileup can begin as another ends, and says nothing of that one's hole" {
  with_hole = steady(1, 120, 100) + hole(5) + steady(1, 100, 120)
  tab = open_with(calm_hour + with_hole + steady(70, 100, 0) + steady(1, 100, 7100) + calm_hour)
  shown = css("#diagnosis :is(h2, .badge, blockquote)")
  summary = "Deliveries lagged from Tue 5 Jan, 01:07 to 02:18, "
    + "probably because the workers slowed down. "
    + "The backlog reached 7,000 jobs, and the longest wait was about 1 h 9 min. "
    + "The workers stopped for 1 h 10 min from Tue 5 Jan, 01:07."
  expect tab.texts(shown) == ["Pileup 2 of 2", "Slowdown", summary]
  tab.click("Previous pileup")
  expect tab.texts(css("#diagnosis .badge")) == ["Cause unclear"]
  expect tab.has_text(css("blockquote"), "lagged from Tue 5 Jan, 01:00 to 01:07.")
  tab.type("Count waits of at least", "60 minutes")
  tab.click("Next pileup")
  expect tab.texts(shown) == ["Pileup 1 of 1", "Slowdown", summary]
}

const hole_advice = "Supply the missing lines, as zeros if the server was really idle. "
  + "If the clocks changed, give the times in UTC or with their offsets instead."

// The night that clocks go forward from 02:00 to 03:00, with these offsets before and after.
fn spring_night(winter: Str, summer: Str) -> Text {
  var text = "time,queued,finished\n"
  for at in 0..180 {
    (hour, offset) = if at < 120 { (at / 60, winter) } else { (3, summer) }
    (queued, finished) = (if at == 119 { 120 } else { 100 }, if at == 120 { 120 } else { 100 })
    text.add("2027-03-28T0{hour}:{(at % 60).zero_pad(2)}{offset},{queued},{finished}\n")
  }

  text
}

test "the hour that clocks skip is a hole, and following the advice removes it" {
  tab = open_tab("/")
  paste_table(tab, spring_night("", ""))
  expect tab.texts(css("#diagnosis :is(.badge, .advice)")) == ["Cause unclear", hole_advice]
  expect tab.has_text(css("main"), "missing minutes")
  paste_table(tab, spring_night("+01:00", "+02:00"))
  expect tab.texts(css("#pileups h2")) == ["0 pileups"]
  expect not tab.has_text(css("main"), "missing minutes")
}

test "a hole isn't taken for the usual traffic" {
  tab = open_with(calm_hour + hole(50) + steady(10, 100, 100) + steady(60, 100, 25))
  expect tab.texts(css("#diagnosis :is(.badge, .arrivals small, .holes)"))
    == ["Slowdown", "1.0× the usual 100 a minute"]
}
