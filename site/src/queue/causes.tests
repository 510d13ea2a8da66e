import ./findings { explain }
import ./helpers { calm_hour, causes_of, hole, steady, stops_of }
import ./totals { Minute }

test "more arrivals, with workers running flat out, is a surge" {
  minutes = calm_hour + steady(20, 400, 150) + steady(100, 100, 150)
  evidence = explain(Totals(0, minutes), 5)[0].evidence else panic("it built up")
  expect (evidence.arrivals.hourly(), evidence.work.hourly()) == (400 * 60, 150 * 60)
  calm = Rate { jobs: 6000, minutes: 60 }
  expect evidence.usual == Usual { arrivals: calm, work: calm, basis: :nearby }
  expect causes_of(minutes) == [:surge]
}

test "slow workers under the usual load are a slowdown" {
  expect causes_of(calm_hour + steady(50, 100, 20) + steady(80, 100, 150)) == [:slowdown]
}

test "a huge surge doesn't hide a stall" {
  expect causes_of(calm_hour + steady(10, 2000, 0) + steady(100, 100, 300)) == [:both]
}

test "a stall that follows a surge is seen, though the average work was above usual" {
  swamped = steady(60, 300, 200) + steady(20, 100, 0)
  expect causes_of(calm_hour + swamped + steady(80, 100, 200)) == [:both]
}

test "a surge is named however long before or after a stop it came" {
  surge_first = steady(10, 400, 110) + steady(120, 100, 110) + steady(15, 100, 0)
  expect stops_of(calm_hour + surge_first + steady(32, 100, 200) + calm_hour)
    == [(:both, (190, 15))]
  stop_first = steady(15, 100, 0) + steady(120, 100, 105) + steady(10, 400, 105)
  expect stops_of(calm_hour + stop_first + steady(77, 100, 150)) == [(:both, (60, 15))]
}

test "a surge isn't lost because one more job makes the peak hours later" {
  standing = steady(5, 400, 100) + steady(400, 100, 100) + steady(1, 101, 100)
  expect causes_of(calm_hour + standing + steady(15, 100, 200) + steady(1, 100, 101) + calm_hour)
    == [:surge]
}

test "the busiest 15 minutes need 1.5 times the usual rate, and a fifth of the peak" {
  (queued, last_stop, cause) =
    each((150, 25, Cause.both), (150, 26, :slowdown), (150, 20, :both), (149, 20, :slowdown))
  minutes = calm_hour + steady(5, 100, 0) + steady(15, queued, 100) + steady(last_stop, 100, 0)
  expect causes_of(minutes) == [cause]
}

test "a burst doesn't outrank a hole, an earlier start, or counts that were never calm" {
  (burst, standing) = (steady(15, 400, 100), steady(60, 101, 100))
  expect causes_of(calm_hour + burst + standing) == [:surge]
  expect causes_of(calm_hour + burst + hole(5) + standing) == [:unclear]
  expect causes_of(burst + standing, starting_backlog: 500) == [:unclear]
  expect causes_of(
    steady(40, 100, 200) + burst + steady(55, 100, 200) + calm_hour,
    starting_backlog: 5000,
  ) == [:earlier]
}

test "mild causes are judged against each other" {
  recovery = steady(40, 100, 200)
  expect causes_of(calm_hour + steady(100, 120, 80) + recovery) == [:both]
  expect causes_of(calm_hour + steady(100, 135, 95) + recovery) == [:surge]
  expect causes_of(calm_hour + steady(100, 108, 68) + recovery) == [:slowdown]
}

test "discarding jobs isn't work" {
  expect causes_of(calm_hour + steady(20, 400, 10, discarded: 140) + steady(100, 100, 150))
    == [:both]
}

test "workers that kept their pace aren't blamed when the discards stop" {
  expect causes_of(steady(60, 100, 50, discarded: 50) + steady(60, 90, 50)) == [:unclear]
}

test "workers aren't blamed for running out of jobs" {
  // They finish 100 jobs a minute throughout, until only 10 are left.
  drained = steady(61, 110, 100) + steady(6, 0, 100) + steady(1, 0, 10)
  expect causes_of(calm_hour + drained + calm_hour) == [:surge]
}

test "workers aren't blamed for running out of jobs just as the counts end" {
  // The last 10 are finished, and one more has only just come.
  drained = steady(61, 110, 100) + steady(6, 0, 100) + steady(1, 1, 10)
  expect causes_of(calm_hour + drained + steady(1, 1, 1)) == [:surge]
  expect causes_of(calm_hour + drained) == [:surge]
}

test "arrivals that fell aren't a surge" {
  expect causes_of(steady(20, 100, 80) + steady(40, 70, 20), starting_backlog: 500) == [:unclear]
}

test "a load that was always a little too much isn't a surge" {
  expect causes_of(steady(60, 120, 100)) == [:unclear]
}

test "one extra job in 7,200 isn't a surge, and one fewer isn't a slowdown" {
  odd_minute = each(steady(1, 121, 100), steady(1, 120, 99))
  expect causes_of(steady(30, 120, 100) + odd_minute + steady(29, 120, 100)) == [:unclear]
}

test "a change of 5% is named, and one of 4% isn't" {
  (queued, finished, cause) = each(
    (105, 100, Cause.surge),
    (100, 95, :slowdown),
    (106, 95, :both),
    (104, 100, :unclear),
    (100, 96, :unclear),
    (104, 96, :unclear),
    (106, 96, :surge),
    (104, 95, :slowdown),
  )
  expect causes_of(calm_hour + steady(180, queued, finished), starting_backlog: 100) == [cause]
}

test "a surge takes 10 jobs more than usual" {
  (jobs, cause) = each((10, Cause.surge), (9, :unclear))
  burst = steady(1, jobs, 1) + steady(jobs - 1, 0, 1)
  expect causes_of(steady(60, 0, 0) + burst + steady(5, 0, 0)) == [cause]

  // Here the usual rate brings one of them.
  busier = steady(1, jobs + 1, 1) + steady(jobs, 0, 1)
  expect causes_of(steady(60, 1, 1) + busier + steady(5, 1, 1)) == [cause]
}

test "on a quiet server, one job that waits isn't a surge" {
  half_hour = steady(1, 1, 1) + steady(29, 0, 0)
  waiting = steady(1, 1, 0) + steady(6, 0, 0) + steady(1, 0, 1)
  expect stops_of(half_hour + half_hour + waiting) == [(:slowdown, (60, 7))]
}

test "a small change isn't blamed because its rates were rounded" {
  // Yesterday had 23 jobs in these 12 hours and today has 24, which round to 1 and 2 an hour.
  var minutes = steady(1440, 0, 0) + steady(720, 0, 0)
  for job in 0..24 {
    if job > 0 { minutes[job * 30] = Minute { queued: 1, finished: 1 } }
    minutes[1440 + job * 719 / 23].queued = 1
  }

  expect causes_of(minutes) == [:slowdown]

  // One job in 7 minutes is 8.6 an hour, which is under 5% short of 9, though it rounds to 8.
  usual = Rate { jobs: 9, minutes: 60 }
  work = Rate { jobs: 1, minutes: 7 }
  expect compare(usual, work, Usual { arrivals: usual, work: usual, basis: :nearby }).cause()
    == :unclear
}

test "the largest counts can be compared over the longest time" {
  half = 31 * 1440
  minutes = steady(half, 600_000_000, 600_000_000) + steady(half, 1_000_000_000, 600_000_000)
  expect causes_of(minutes) == [:surge]
}

test "the same bad hour is a slowdown or a surge, by what came before it" {
  expect causes_of(calm_hour + steady(60, 100, 25)) == [:slowdown]
  expect causes_of(steady(60, 25, 25) + steady(60, 100, 25)) == [:surge]
}

test "the morning's ordinary rise isn't taken for a surge" {
  night = steady(720, 40, 40)
  minutes = night + steady(720, 100, 100) + night + steady(90, 100, 10) + steady(81, 100, 200)
  expect causes_of(minutes) == [:slowdown]
}

test "a queue that's never calm has no usual rates, and its cause isn't guessed" {
  finding = explain(Totals(500, steady(60, 200, 100)), 5)[0]
  evidence = finding.evidence else panic("it built up")
  expect evidence.usual is none and finding.cause == :unclear
}

test "a stop names the workers, even if it was never calm" {
  behind = steady(25, 100, 80)
  (length, cause) = each((15, Cause.slowdown), (14, :slowdown), (5, :slowdown), (4, :unclear))
  expect causes_of(behind + steady(length, 100, 0) + behind, starting_backlog: 500) == [cause]
  expect stops_of(steady(20, 100, 25) + steady(14, 100, 0) + steady(26, 100, 25))
    == [(:slowdown, (20, 14))]
}

test "five minutes' stop after a surge is named whatever the limit, and four aren't" {
  (surge, recovery) = (calm_hour + steady(30, 400, 200), steady(60, 100, 200))
  limit = each(5, 15, 30)
  expect stops_of(surge + steady(5, 100, 0) + recovery, limit: limit) == [(:both, (90, 5))]
  expect stops_of(surge + steady(4, 100, 0) + recovery, limit: limit) == [(:surge, none)]
}

test "stopped workers are blamed, even with no usual work to compare with" {
  expect causes_of(steady(60, 100, 0)) == [:slowdown]
  expect causes_of(steady(60, 0, 0) + steady(60, 100, 0)) == [:both]
}

test "no cause is guessed for a pileup from before the counts" {
  expect causes_of(steady(100, 100, 150), starting_backlog: 5000) == [:earlier]
  expect causes_of(steady(100, 1, 0), starting_backlog: 5000) == [:earlier]
}

test "a pileup from before the counts is explained once it grows by over a tenth" {
  expect causes_of(steady(100, 5, 0), starting_backlog: 5000) == [:earlier]
  expect causes_of(steady(100, 5, 0), starting_backlog: 4999) == [:slowdown]
}
