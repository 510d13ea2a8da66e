import random
import test_tabs { css, open_tab }

with test_tabs

type Step = paste_elsewhere | type_backlog | mend | open_sample | change_limit | reload

// Each paste has its own counts, which don't add up until they're given a starting backlog.
fn nth_paste(number: Int) -> Pasted { Pasted { text: "{number},900" } }

// It's one long session, since opening a tab for each of many short ones takes minutes.
test "the latest paste stays saved, with its own starting backlog, whatever a tab does" {
  set_time_limit(3m)

  var rng = random.new(1)
  var pastes = 0
  var expected = nth_paste(pastes)
  var shows_latest = true
  tab = open_tab("/")
  tab.store(:local, "pasted", json.encode(expected))
  tab.reload()
  for at in 1..=60 {
    match Step.all[rng.below(Step.all.size)] {
      :paste_elsewhere => {
        pastes += 1
        (expected, shows_latest) = (nth_paste(pastes), false)
        tab.store(:local, "pasted", json.encode(expected))
      }
      :type_backlog => {
        tab.type("Starting backlog", "{at}")
        tab.press("enter")
        if shows_latest { expected.starting_backlog = at }
      }
      :mend => if tab.count(css("#inconsistency")) > 0 {
        tab.click(css("#inconsistency button:last-child"))
        if shows_latest { expected.starting_backlog = 900 - pastes }
      }
      :open_sample => {
        tab.click("Samples")
        tab.click("Sample that doesn't add up")
        shows_latest = false
      }
      :change_limit => tab.type("Count waits of at least", "30 minutes")
      :reload => {
        tab.reload()
        shows_latest = true
      }
    }

    expect tab.stored(:local, "pasted") == json.encode(expected)
  }
}
