import ./findings { explain }
import ./helpers { calm_hour, causes_of, hole, steady }
import ./rates { Rate }

test "inconsistent minutes don't count toward what's usual" {
  miscounted = steady(10, 100, 1000) + steady(1, 9000, 0)
  findings = explain(Totals(0, calm_hour + miscounted + steady(60, 200, 100)), 5)

  // That leaves 59 calm minutes, and the idle one that puts the backlog right.
  expect findings[0].evidence?.usual?.work.hourly() == 5900
}

test "a hole that ends as a pileup begins is no part of it, or of what's usual" {
  [finding] = explain(Totals(0, calm_hour + hole(50) + steady(60, 200, 25)), 5)
    else panic("there's one pileup")
  expect finding.minutes_in_holes == 0 and finding.cause == :both
  expect finding.evidence?.usual?.arrivals == Rate { jobs: 6000, minutes: 60 }
}

test "a hole in the same hours of another day isn't what's usual" {
  yesterday = calm_hour + hole(120) + steady(1260, 100, 100)
  expect causes_of(yesterday + calm_hour + steady(90, 100, 25)) == [:slowdown]
}
