import test_tabs { BrowserTab, css, open_tab }
import ../queue/helpers as queue_helpers {
  calm_hour, drained_surge, draining_surge, hole, steady, the_surge,
}
import ./helpers { open_with, paste_counts, set_workers, workers_shown }

with test_tabs

fn said(tab: BrowserTab, selector: Str) -> Text { tab.texts(css("{selector} p")).join(" ") }

// The explanation gives this, and the summary ends with it.
fn expect_forecast(tab: BrowserTab, sentence: Str) {
  expect said(tab, "#forecast") == sentence
  expect tab.texts(css("blockquote"))[0].ends_with(sentence)
}

test "the explanation gives the lowest setting that's enough for the limit, and can choose it" {
  tab = open_with(drained_surge)
  expect said(tab, "#enough")
    == "3.3× is the lowest setting whose replay keeps all of this pileup's waits under 5 minutes."
  tab.click("Set workers to 3.3×")
  expect workers_shown(tab) == "3.3×" and tab.value("Workers") == "33"
  expect tab.texts(css("tbody .imagined span")) == ["2,800 jobs", "about 4 min 15 s"]
  tab.type("Count waits of at least", "15 minutes")
  expect said(tab, "#enough")
    == "2.3× is the lowest setting whose replay keeps all of this pileup's waits under 15 minutes."
}

test "each pileup of the sample week has its own setting, or none" {
  tab = open_tab("/")
  for _ in 0..3 { tab.click("Previous pileup") }
  expect said(tab, "#enough")
    == "No setting is enough. "
      + "Not even the replay at 10.0× keeps all of this pileup's waits under 5 minutes."
  expect tab.count(css("#enough button")) == 0
  for needed in ["2.7×", "3.4×", "8.6×", "1.8×"] {
    tab.click("Next pileup")
    expect tab.texts(css("#enough button")) == ["Set workers to {needed}"]
  }
}

test "inconsistent counts get no suggestion or forecast until they're mended" {
  tab = open_with(steady(1, 100, 101) + draining_surge[1..])
  expect tab.texts(css("#outlook")) == [
    "These counts are inconsistent, so there's no replay, suggested setting or forecast until "
      + "they're mended.",
  ]
  tab.click("Start with 1 job")
  expect tab.is_visible("Set workers to 3.3×")
  expect_forecast(tab, "The backlog should clear in 1 h 30 min, around 03:20, at the recent rates.")
}

test "a pileup that's over has no forecast" {
  tab = open_with(drained_surge)
  set_workers(tab, 20)
  expect tab.count(css("#forecast, #adding-now")) == 0
  expect tab.texts(css("blockquote"))[0].ends_with("the longest wait was about 1 h.")
}

test "the forecast ends the summary, which no setting changes" {
  tab = open_with(draining_surge)
  sentence = "The backlog should clear in 1 h 30 min, around 03:20, at the recent rates."
  set_workers(tab, each(10, 20, 100))
  expect_forecast(tab, sentence)
  tab.click("Copy a summary to post")
  expect tab.copied()
    == "Deliveries lagged from Tue 5 Jan, 01:00 onward, probably because more jobs arrived than usual. "
      + "The backlog reached 12,000 jobs, and the longest wait was at least 37 min. {sentence}"
}

test "adding workers now starts from the real backlog, and is kept apart from the replay" {
  tab = open_with(draining_surge)
  lowest = "1.3× from now is the lowest setting to clear it in an hour or less: "
    + "it should clear in 57 min, around 02:47."
  expect said(tab, "#adding-now") == lowest
  set_workers(tab, 20)
  expect said(tab, "#adding-now")
    == "With 2.0× workers from now, the real backlog of 9,000 jobs should clear in 30 min, around 02:20. "
      + "This isn't the replay, which had those workers all along. {lowest}"
  expect tab.texts(css("tbody .imagined span")) == ["8,000 jobs", "about 20 min"]
  tab.click("Set workers to 1.3×")
  expect tab.has_text(css("#at-setting"), "should clear in 57 min, around 02:47.")
}

test "a backlog may not be clearing, or may take over a day" {
  tab = open_with(the_surge)
  expect_forecast(tab, "The backlog isn't clearing at the recent rates.")
  expect tab.texts(css("#outlook button")) == ["Set workers to 5.0×", "Set workers to 4.0×"]
  set_workers(tab, 40)
  expect tab.has_text(css("#at-setting"), "12,000 jobs isn't clearing.")
  set_workers(tab, 41)
  expect tab.has_text(css("#at-setting"), "should clear in 10 h, around 11:20.")
  paste_counts(tab, the_surge + steady(15, 199, 200))
  expect_forecast(tab, "The backlog would take over a day to clear at the recent rates.")
  paste_counts(tab, calm_hour + steady(20, 2000, 200))
  expect said(tab, "#adding-now") == "No setting up to 10.0× would clear it in an hour or less."
}

test "counts that end in a stop have no forecast at any setting, until the workers run again" {
  stop = calm_hour + steady(20, 100, 0)
  tab = open_with(stop)
  for setting in [10, 100] {
    set_workers(tab, setting)
    expect_forecast(tab, "There's no forecast until the workers run again.")
    expect tab.count(css("#adding-now")) == 0
  }

  paste_counts(tab, stop + steady(5, 100, 200))
  expect_forecast(tab, "The backlog should clear in 15 min, around 01:40, at the recent rates.")
}

test "a purge isn't expected to go on" {
  tab = open_with(the_surge + steady(29, 100, 200) + steady(1, 100, 200, discarded: 3000))
  expect_forecast(tab, "The backlog should clear in 1 h, around 02:50, at the recent rates.")
  expect said(tab, "#adding-now").starts_with("1.0× from now is the lowest")
}

test "a pileup with a hole has no suggestion or forecast, and says why" {
  rest = steady(10, 800, 200) + steady(30, 100, 200)
  tab = open_with(the_surge[..70] + steady(4, 0, 0) + rest)
  expect_forecast(tab, "The backlog should clear in 1 h 30 min, around 03:24, at the recent rates.")
  paste_counts(tab, the_surge[..70] + hole(5) + rest)
  set_workers(tab, 20)
  expect tab.texts(css("#outlook"))
    == ["Because of its holes, this pileup gets no replay figures, suggested setting or forecast."]
  expect tab.texts(css("blockquote"))[0].ends_with("There's no forecast, because of those holes.")
}

test "the sample week ends in a pileup that more workers would clear the next day" {
  tab = open_tab("/")
  tab.click("Next pileup")
  set_workers(tab, 20)
  expect_forecast(tab, "The backlog isn't clearing at the recent rates.")
  expect tab.has_text(css("#at-setting"), "in 1 h 34 min, around Mon 14 Dec, 01:34.")
  expect tab.texts(css("#adding-now button")) == ["Set workers to 2.6×"]
}
