import test_tabs { BrowserTab, css, open_tab }
import ../queue/helpers as queue_helpers { steady }
import ./helpers { drained_surge, draining_surge, open_from_midnight, workers_shown }

with test_tabs

fn said(tab: BrowserTab, selector: Str) -> Text { tab.texts(css("{selector} p")).join(" ") }

test "the explanation gives the lowest setting that's enough for the limit, and can choose it" {
  tab = open_from_midnight(drained_surge)
  expect said(tab, "#enough")
    == "3.3× is the lowest setting whose replay keeps all of this pileup's waits under 5 minutes."
  tab.click("Set workers to 3.3×")
  expect workers_shown(tab) == "3.3×" and tab.value("Workers") == "33"
  expect tab.texts(css("tbody .imagined")) == ["2,800 jobs", "about 4 min 15 s"]
  tab.type("Count waits of at least", "15 minutes")
  expect said(tab, "#enough")
    == "2.3× is the lowest setting whose replay keeps all of this pileup's waits under 15 minutes."
}

test "each pileup of the sample week has its own setting, or none" {
  tab = open_tab("/")
  for _ in 0..3 { tab.click("Previous pileup") }
  expect said(tab, "#enough")
    == "No setting is enough. "
      + "Not even the replay at 10.0× keeps all of this pileup's waits under 5 minutes."
  expect tab.count(css("#enough button")) == 0
  for needed in ["2.7×", "3.4×", "8.6×", "1.8×"] {
    tab.click("Next pileup")
    expect tab.texts(css("#enough button")) == ["Set workers to {needed}"]
  }
}

test "inconsistent counts get no suggestion until they're mended" {
  tab = open_from_midnight(steady(1, 100, 101) + draining_surge[1..])
  expect tab.texts(css("#outlook")) == [
    "These counts are inconsistent, so there's no replay, suggested setting or forecast until "
      + "they're mended.",
  ]
  tab.click("Start with 1 job")
  expect tab.is_visible("Set workers to 3.3×")
}
