import ./helpers { only_pileup, steady }
import ./totals { Minute }

// Nothing is finished, so the build-up is all of the minutes, and its peak is all of the jobs.
fn burst_in(minutes: [Minute], usual: Rate) -> (Int, Int, Int)? {
  totals = Totals(0, minutes)
  find(totals, only_pileup(totals), usual)
    .map(it => (it.from, it.arrivals.minutes, it.arrivals.jobs))
}

const one_a_minute = Rate { jobs: 60, minutes: 60 }

test "a burst is the busiest 15 minutes, and the earliest on a tie" {
  (lull, rush) = (steady(20, 1, 0), steady(5, 40, 0))
  expect burst_in(lull + rush + lull + rush, one_a_minute) == (10, 15, 210)
  expect burst_in(lull + rush + lull + rush + steady(1, 2, 0), one_a_minute) == (36, 15, 211)
}

test "a shorter build-up is taken whole" {
  expect burst_in(steady(1, 40, 0) + steady(6, 1, 0), one_a_minute) == (0, 7, 46)
}

test "a burst takes 10 jobs more than usual" {
  expect burst_in(steady(1, 11, 0) + steady(20, 1, 0), one_a_minute) == (0, 15, 25)
  expect burst_in(steady(1, 10, 0) + steady(20, 1, 0), one_a_minute) is none
}

test "the usual rate isn't rounded" {
  minutes = steady(15, 150, 0)
  expect burst_in(minutes, Rate { jobs: 100_000, minutes: 1000 }) == (0, 15, 2250)
  expect burst_in(minutes, Rate { jobs: 100_001, minutes: 1000 }) is none
}

test "the largest backlog can be compared with the longest usual time" {
  totals = Totals(1_000_000_000_000_000, steady(15, 1_000_000_000, 0))
  expect find(totals, only_pileup(totals), Rate { jobs: 0, minutes: 15 * 89_280 }) is none
}
