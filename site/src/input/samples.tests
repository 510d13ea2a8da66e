import ../queue/findings { explain }
import ../queue/totals { Totals }

test "each pileup of the week is blamed on what was simulated" {
  totals = Totals(0, week().minutes)
  findings = explain(totals, 5)
  expect totals.inconsistent_marks().is_empty()
  expect findings.map(it => it.cause) == [:slowdown, :surge, :slowdown, :both, :surge]
  expect findings.map(it => it.pileup.is_open) == [false, false, false, false, true]
  expect week().timeline.moment(0) == "Mon 7 Dec, 00:00"
}

test "with a limit of 60, Friday's pileup lasts until its jobs have left" {
  counts = week()
  findings = explain(Totals(0, counts.minutes), 60)
  expect findings
    .map(it => counts.timeline.between(it.pileup.start(), it.pileup.end()))
    .has("Fri 11 Dec, 17:39 to Sat 12 Dec, 03:41")
}

test "the late export is short by about the backlog that it missed" {
  missed = Totals(0, week().minutes).backlog(mark_at(4, 18, 0))
  expect missed - 30 < Totals(0, late_export().minutes).missing_jobs() <= missed
}
