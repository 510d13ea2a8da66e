import ./findings { explain }
import ./helpers { calm_hour, steady }

test "the slowest stretch is as long as the build-up, but from 5 to 15 minutes" {
  (build_up, expected) = each((1, 5), (5, 5), (9, 9), (15, 15), (16, 15))
  minutes = calm_hour + steady(build_up, 2000, 100) + steady(30, 0, 100)
  expect explain(Totals(0, minutes), 5)[0].evidence?.slowest.length() == expected
}

test "a long stop has the same times, peak and length at every limit" {
  totals = Totals(0, calm_hour + steady(70, 100, 0) + steady(1, 100, 7100) + calm_hour)
  [finding] = explain(totals, each(5, 15, 30, 60)) else panic("there's one pileup")
  pileup = finding.pileup
  expect (pileup.start(), pileup.end(), totals.backlog(pileup.peak)) == (60, 131, 7000)
  expect finding.stop == Span { from: 60, to: 130 }
}
