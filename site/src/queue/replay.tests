import ./helpers { Stretches, calm_hour, drained_surge, only_pileup, steady, the_surge, totals_of }
import ./totals { max_count }

const drained = Totals(0, drained_surge)

const stopped =
  Totals(0, calm_hour + steady(20, 100, 0) + steady(20, 100, 200) + steady(10, 100, 100))

fn figures_at(totals: Totals, setting: Workers) -> (Int, Wait) {
  figures = Replay(totals, setting).figures(only_pileup(totals).marks)
  (figures.peak_backlog, figures.longest_wait)
}

test "more workers shrink a surge's backlog and its waits" {
  expect figures_at(drained, 10) == (12_000, :about(3600))
  expect figures_at(drained, 20) == (8000, :about(1200))
  expect figures_at(drained, 32) == (3200, :about(300))
  expect figures_at(drained, 33) == (2800, :about(255))
  expect figures_at(drained, 40) == (0, :about(0))
  doubled = Replay(drained, 20)
  expect (doubled.backlog(70), doubled.wait_at(70)) == (4000, :about(600))
}

test "a stop stays a stop" {
  expect figures_at(stopped, 10) == (2000, :about(1170))
  expect figures_at(stopped, 100) == (2000, :about(1143))
}

test "each minute's work is rounded down, and a purge takes only the jobs that are there" {
  purge = steady(1, 10, 3, discarded: 217)
  totals = Totals(0, steady(60, 10, 10) + steady(30, 10, 3) + purge + steady(10, 10, 10))
  expect figures_at(totals, each(10, 13)) == (210, :about(1260))
  expect figures_at(totals, 15) == (180, :about(1080))
  expect Replay(totals, 15).backlog(91) == 0
}

test "a job that's still waiting at the replay's end gets only a minimum" {
  expect figures_at(Totals(0, the_surge), 20) == (8000, :at_least(600))
}

test "a minute of the replay can finish more jobs than a count may have" {
  replay = Replay(Totals(25 * max_count, steady(3, 0, max_count)), 100)
  expect replay.departed == [0, 10 * max_count, 20 * max_count, 25 * max_count]
}

test "the replay matches a queue that's run one job at a time" (
  starting_backlog: u8,
  stretches: Stretches,
  setting: Workers,
) {
  totals = totals_of(starting_backlog, stretches)
  var joined = Int(starting_backlog)
  var left_at = List<Int>()

  // The backlog at each mark, and the number of the last job that had joined by then.
  var seen: List<(Int, Int)> = [(joined, joined - 1)]
  for at, minute in totals.minutes {
    joined += minute.queued
    var finished = 0
    while (finished + 1) * 10 <= minute.finished * setting { finished += 1 }

    leaving = min(finished + minute.discarded, joined - left_at.size)
    for nth in 1..=leaving { left_at.push(at * 60 + (nth * 60).ceil_div(leaving)) }

    seen.push((joined - left_at.size, joined - 1))
  }

  replay = Replay(totals, setting)
  for mark, (backlog, newest) in seen {
    expected: Wait = match left_at.get(newest) {
      _ if backlog == 0 => :about(0)
      some(second) => :about(second - mark * 60)
      none => :at_least((totals.last_mark() - mark) * 60)
    }

    expect (replay.backlog(mark), replay.wait_at(mark)) == (backlog, expected)
  }
}

fn enough_for(totals: Totals, limit: Limit = 5) -> Workers? {
  enough_workers(totals, only_pileup(totals, limit).marks, limit)
}

test "a setting is enough only if every wait is under the limit, and not at it" {
  expect enough_for(drained) == 33
  expect enough_for(drained, limit: 15) == 23
  expect enough_for(stopped) is none
}

test "a minimum wait is never under the limit" {
  expect figures_at(Totals(0, the_surge), 39) == (400, :at_least(30))
  expect enough_for(Totals(0, the_surge)) == 40
}

test "the setting that's enough is the first that works, when all are tried" (
  starting_backlog: u8,
  stretches: Stretches,
) {
  totals = totals_of(starting_backlog, stretches)
  for pileup in pileups.find(totals, 5) {
    var first: Workers? = none
    for setting in reverse 10..=100 {
      replay = Replay(totals, setting)
      waits = List.filled_by(pileup.marks.length(), at => replay.wait_at(pileup.marks.from + at))
      if waits.all(wait => wait is :about(0..=299)) { first = setting }
    }

    expect enough_workers(totals, pileup.marks, 5) == first
  }
}
