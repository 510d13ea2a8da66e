import random
import test_tabs { BrowserTab, css, open_tab }
import ../queue/helpers as queue_helpers { calm_hour, drained_surge, hole, steady }
import ../queue/totals { Minute }
import ./helpers { open_with, paste_counts, set_workers, show_all }

with test_tabs

fn line(tab: BrowserTab) -> Text {
  tab.texts(css("#on-time")).join("").replace("Tue 5 Jan, ", "")
}

fn shares(tab: BrowserTab) -> List<Text> { tab.texts(css("#on-time :is(strong, .imagined)")) }

fn show(tab: BrowserTab, from: Int, to: Int) {
  tab.type("First minute on show", "0")
  tab.type("Last minute on show", "{to}")
  tab.type("First minute on show", "{from}")
}

test "the line gives the share, the time, the jobs and the limit, and follows the limit" {
  tab = open_with(drained_surge)
  show_all(tab)
  expect line(tab)
    == "25.1% of jobs were on time from 00:00 to 03:30. Of 35,000 jobs queued, 8,800 were on time "
      + "(a wait of under 5 minutes) and 26,200 were late."
  tab.type("Count waits of at least", "15 minutes")
  expect line(tab)
    == "37.7% of jobs were on time from 00:00 to 03:30. Of 35,000 jobs queued, 13,200 were on time "
      + "(a wait of under 15 minutes) and 21,800 were late."
}

test "above 1.0×, the line adds the replay's share, and keeps the real one" {
  tab = open_with(drained_surge)
  show_all(tab)
  real = line(tab)
  for (tenths, setting, percent) in [
    (20, "2.0", "57.7"), (32, "3.2", "97.7"), (33, "3.3", "100.0"),
  ] {
    set_workers(tab, tenths)
    expect line(tab) == "{real} Imagined: {percent}% in the replay with {setting}× workers."
  }

  set_workers(tab, 10)
  expect line(tab) == real
}

test "the line follows the time on show" {
  tab = open_with(drained_surge)
  show_all(tab)
  show(tab, 60, 90)
  expect line(tab)
    == "4.7% of jobs were on time from 01:00 to 01:30. Of 17,000 jobs queued, 800 were on time "
      + "(a wait of under 5 minutes) and 16,200 were late."
  show(tab, 0, 61)
  expect line(tab)
    == "100.0% of jobs were on time from 00:00 to 01:01. Of 6,800 jobs queued, 6,800 were on time "
      + "(a wait of under 5 minutes) and 0 were late."
  show(tab, 0, 62)
  expect line(tab)
    == "89.4% of jobs were on time from 00:00 to 01:02. Of 7,600 jobs queued, 6,800 were on time "
      + "(a wait of under 5 minutes) and 800 were late."
}

test "on a phone, the line follows zooming and panning, and its length never moves the chart" {
  tab = open_with(steady(20, 0, 0) + steady(10, 100, 100) + steady(10, 100, 0))
  show_all(tab)
  tab.resize(360, 1400)
  tab.press_in("Caliper", "home")
  tab.press("i")
  expect line(tab) == "No jobs were queued from 00:00 to 00:20."
  strip = tab.bounding_box(css("#overview"))
  tab.scroll_by("Caliper", tab.bounding_box("Caliper").width, 0.0)
  expect line(tab).starts_with("At least 50.0% of jobs were on time from 00:20 to 00:40.")
  expect tab.bounding_box(css("#overview")) == strip
  expect not tab.overflows_horizontally(css("#on-time"))
}

test "the replay's share follows the time on show and the limit too" {
  // At 2.0×, each minute of the surge adds a minute to the wait, and so 4 or 14 of them are on
  // time.
  tab = open_with(drained_surge)
  show_all(tab)
  set_workers(tab, 20)
  show(tab, 60, 80)
  expect shares(tab)[1] == "Imagined: 20.0% in the replay with 2.0× workers."
  tab.type("Count waits of at least", "15 minutes")
  expect shares(tab)[1] == "Imagined: 70.0% in the replay with 2.0× workers."
}

test "one late job is enough to keep the share under 100%" {
  straggler = steady(1, 1, 0) + steady(4, 0, 0) + steady(1, 0, 1)
  tab = open_with(steady(60, 1000, 1000) + straggler)
  show_all(tab)
  expect line(tab)
    == "99.9% of jobs were on time from 00:00 to 01:06. Of 60,001 jobs queued, 60,000 were on time "
      + "(a wait of under 5 minutes) and 1 was late."
}

test "with no jobs queued, the line says only that" {
  tab = open_with(steady(20, 0, 0))
  show_all(tab)
  set_workers(tab, each(10, 20))
  expect line(tab) == "No jobs were queued from 00:00 to 00:20."
}

test "the line follows the starting backlog, and has no figures while the counts are inconsistent" {
  refusal = "These counts are inconsistent, so there are no on-time figures until they're mended."
  tab = open_with(steady(20, 100, 200) + steady(10, 100, 100))
  show_all(tab)
  expect line(tab) == refusal
  tab.click("Start with 2,000 jobs")
  expect line(tab)
    == "66.6% of jobs were on time from 00:00 to 00:30. Of 3,000 jobs queued, 2,000 were on time "
      + "(a wait of under 5 minutes) and 1,000 were late."

  // The backlog now goes negative only after the time on show.
  set_workers(tab, 20)
  show(tab, 0, 10)
  tab.type("Starting backlog", "1999")
  tab.press("enter")
  expect line(tab) == refusal
}

test "jobs that are still waiting make the share a minimum, until they reach the limit" {
  tab = open_with(calm_hour + steady(10, 100, 0))
  show_all(tab)
  expect line(tab)
    == "At least 85.7% of jobs were on time from 00:00 to 01:10. Of 7,000 jobs queued, 6,000 were "
      + "on time (a wait of under 5 minutes) and 500 were late. The other 500 came too near the end "
      + "of the counts to tell."
  show(tab, 0, 65)
  expect line(tab)
    == "92.3% of jobs were on time from 00:00 to 01:05. Of 6,500 jobs queued, 6,000 were on time "
      + "(a wait of under 5 minutes) and 500 were late."
}

test "the replay's share is a minimum only if its own jobs are undecided" {
  tab = open_with(steady(9, 100, 100) + steady(1, 100, 50))
  show_all(tab)
  real = "At least 90.0% of jobs were on time"
  set_workers(tab, 19)
  expect shares(tab) == [real, "Imagined: at least 90.0% in the replay with 1.9× workers."]
  set_workers(tab, 20)
  expect shares(tab) == [real, "Imagined: 100.0% in the replay with 2.0× workers."]
}

fn discard_note(count: Str) -> Text {
  " In that time, {count} discarded. Discards count as leaving, so on time doesn't mean delivered."
}

test "the line keeps its figures, and adds the discards that are on show" {
  tab = open_with(calm_hour + steady(30, 100, 0, discarded: 100) + steady(20, 100, 100))
  show_all(tab)
  expect line(tab)
    == "100.0% of jobs were on time from 00:00 to 01:50. Of 11,000 jobs queued, 11,000 were on time "
      + "(a wait of under 5 minutes) and 0 were late.{discard_note("3,000 jobs were")}"
  show(tab, 0, 70)
  expect line(tab).ends_with(discard_note("1,000 jobs were"))
  show(tab, 0, 60)
  expect line(tab).ends_with("and 0 were late.")
}

test "one discard is enough to be mentioned, but not where the line has no figures" {
  tab = open_with(steady(10, 1, 0) + steady(1, 0, 9, discarded: 1) + steady(10, 0, 0))
  show_all(tab)
  expect line(tab).ends_with(discard_note("1 job was"))
  show(tab, 10, 21)
  expect line(tab) == "No jobs were queued from 00:10 to 00:21."
}

test "the sample week opens on a time with discards" {
  text = line(open_tab("/"))
  expect text.starts_with("20.3% of jobs were on time from Fri 11 Dec, 15:43 to Sat 12 Dec, 05:36.")
  expect text.ends_with(discard_note("26,237 jobs were"))
}

// It's one long session, since opening a tab for each of many short ones takes minutes.
test "no share is ever given without the discards on show, and none are made up" {
  set_time_limit(2m)

  var rng = random.new(1)
  tab = open_tab("/")
  for _ in 0..4 {
    // Each block of minutes has jobs queued or doesn't, and has discards or doesn't.
    var minutes = List<Minute>()
    for _ in 0..8 {
      (queued, discarded) = (rng.below(2) * 100, rng.below(2) * (1 + rng.below(200)))
      minutes.extend(steady(1 + rng.below(20), queued, queued / 2, discarded: discarded))
    }

    paste_counts(tab, minutes, starting_backlog: 32_000)
    for _ in 0..10 {
      from = rng.below(minutes.size - 10)
      to = min(from + 10 + rng.below(15), minutes.size)
      show(tab, from, to)
      set_workers(tab, 10 + rng.below(2))
      discarded = minutes[from..to].sum(minute => minute.discarded)
      text = line(tab)
      if text.contains("%") and discarded > 0 {
        expect text.contains(discard_note("{discarded.with_commas()} jobs were"))
      } else {
        expect not text.contains("discarded")
      }
    }
  }
}

const warning = " The counts have holes in that time, so the figures may be off."

test "the figures may be off just when a minute on show is in a hole" {
  all_on_time = "100.0% of jobs were on time from 00:00 to 01:15. Of 7,000 jobs queued, 7,000 were "
    + "on time (a wait of under 5 minutes) and 0 were late."
  tab = open_with(calm_hour + hole(5) + steady(10, 100, 100))
  show_all(tab)
  expect line(tab) == all_on_time + warning
  for (from, to, is_warned) in [(0, 60, false), (0, 61, true), (64, 75, true), (65, 75, false)] {
    show(tab, from, to)
    expect line(tab).ends_with(warning) == is_warned
  }

  // Four missing minutes are too few to be read as a hole.
  paste_counts(tab, calm_hour + hole(4) + steady(10, 100, 100))
  expect line(tab) == all_on_time.replace("01:15", "01:14")
}

test "a hole isn't passed off as a time with no jobs" {
  tab = open_with(steady(10, 100, 100) + hole(20) + steady(10, 100, 100))
  show_all(tab)
  show(tab, 10, 30)
  expect line(tab) == "No jobs were queued from 00:10 to 00:30.{warning}"
}

test "Tuesday's pileup in the sample week has a fifth of its jobs on time" {
  tab = open_tab("/")
  tab.click("Tue 8 Dec, 13:47")
  real = "20.0% of jobs were on time from Tue 8 Dec, 12:09 to Wed 9 Dec, 01:18. Of 340,060 jobs "
    + "queued, 68,072 were on time (a wait of under 5 minutes) and 271,988 were late."
    + discard_note("1,167 jobs were")
  expect line(tab) == real
  set_workers(tab, 20)
  expect line(tab) == "{real} Imagined: 72.3% in the replay with 2.0× workers."
  set_workers(tab, 27)
  expect line(tab) == "{real} Imagined: 100.0% in the replay with 2.7× workers."
}
