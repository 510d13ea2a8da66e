import test_tabs
import ./helpers { open_with, two_pileups }

with test_tabs

test "a summary gives the pileup's times, cause, peak and wait" {
  tab = open_with(two_pileups)
  tab.click("Copy a summary to post")
  expect tab.copied()
    == "Deliveries lagged from Tue 5 Jan, 03:30 onward, probably because the workers slowed down. "
      + "The backlog reached 2,400 jobs, and the longest wait was at least 24 min. "
      + "The backlog isn't clearing at the recent rates."
}

test "the summary that's copied is the one on show, after the caliper moves to another pileup" {
  tab = open_with(two_pileups)
  tab.click("Previous pileup")
  tab.click("Copy a summary to post")
  expect tab.copied()
    == "Deliveries lagged from Tue 5 Jan, 01:00 to 01:31, probably because more jobs arrived than usual. "
      + "The backlog reached 3,000 jobs, and the longest wait was about 15 min."
}
