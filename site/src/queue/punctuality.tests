import ./helpers { Stretches, calm_hour, drained_surge, steady, the_surge, totals_of }
import ./totals { max_count }
import ./workers { Workers }

const drained = Totals(0, drained_surge)

fn all_of(totals: Totals) -> Span { Span { from: 0, to: totals.last_mark() } }

// The jobs queued, on time and late, and the share.
fn figures(totals: Totals, minutes: Span? = none, limit: Limit = 5) -> (Int, Int, Int, Int) {
  jobs = real(totals, minutes else all_of(totals), limit)
  (jobs.queued(), jobs.on_time, jobs.late, jobs.share())
}

test "a surge makes most jobs late, and fewer with a longer limit" {
  expect figures(drained) == (35_000, 8800, 26_200, 251)
  expect figures(drained, limit: 15) == (35_000, 13_200, 21_800, 377)
}

test "the replay's share rises with the setting" {
  shares = [10, 20, 32, 33].map(it => imagined(Replay(drained, it), all_of(drained), 5).share())
  expect shares == [251, 577, 977, 1000]
}

test "only the given minutes' jobs count, though their waits may end later" {
  expect figures(drained, minutes: Span { from: 60, to: 90 }) == (17_000, 800, 16_200, 47)
  expect figures(drained, minutes: Span { from: 0, to: 61 }) == (6800, 6800, 0, 1000)
  expect figures(drained, minutes: Span { from: 0, to: 62 }) == (7600, 6800, 800, 894)
}

fn with_straggler(idle_minutes: Size) -> Totals {
  Totals(0, steady(60, 1000, 1000) + steady(1, 1, 0) + steady(idle_minutes, 0, 0) + steady(1, 0, 1))
}

test "a wait of exactly the limit is late, and one late job keeps the share under 100%" {
  expect figures(with_straggler(4)) == (60_001, 60_000, 1, 999)
  expect figures(with_straggler(3)) == (60_001, 60_001, 0, 1000)
}

test "a wait of a second less than the limit is on time" {
  totals = Totals(0, steady(1, 59, 0) + steady(4, 0, 0) + steady(1, 1, 60))
  expect waits.wait_at(totals, 1) == :about(299)
  expect figures(totals) == (60, 60, 0, 1000)
}

test "the starting backlog holds jobs up, but isn't among them" {
  totals = Totals(2000, steady(20, 100, 200) + steady(10, 100, 100))
  expect figures(totals) == (3000, 2000, 1000, 666)
}

test "discards count as leaving" {
  purge = steady(1, 10, 3, discarded: 217)
  totals = Totals(0, steady(60, 10, 10) + steady(30, 10, 3) + purge + steady(10, 10, 10))
  expect figures(totals) == (1010, 780, 230, 772)
}

test "a job that's still waiting is late once it reaches the limit, and undecided until then" {
  // The last ten minutes' jobs have waited at least 9, 8 and so on down to 0 minutes.
  totals = Totals(0, calm_hour + steady(10, 100, 0))
  expect real(totals, all_of(totals), 5) == Punctuality { on_time: 6000, late: 500, undecided: 500 }
  expect real(totals, all_of(totals), 15) == Punctuality { on_time: 6000, undecided: 1000 }
  expect figures(totals) == (7000, 6000, 500, 857)
}

test "the share is exact for the most jobs that are allowed" {
  busy = steady(89_274, max_count, max_count)
  totals = Totals(0, busy + steady(1, 1, 0) + steady(4, 0, 0) + steady(1, 0, 1))
  expect figures(totals) == (89_274 * max_count + 1, 89_274 * max_count, 1, 999)
}

// Runs the queue a job at a time, and judges each job by the last one to come in its minute.
fn model(totals: Totals, setting: Workers, minutes: Span, limit: Limit) -> Punctuality {
  var joined = Int(totals.starting_backlog)
  var newest = List<Int>(), left_at = List<Int>()
  for at, minute in totals.minutes {
    joined += minute.queued
    newest.push(joined - 1)
    leaving = min(minute.finished * setting / 10 + minute.discarded, joined - left_at.size)
    for nth in 1..=leaving { left_at.push(at * 60 + (nth * 60).ceil_div(leaving)) }
  }

  var jobs = Punctuality {}
  for at in minutes.from..minutes.to {
    deadline = (at + 1 + limit) * 60
    for _ in 0..totals.minutes[at].queued {
      match left_at.get(newest[at]) {
        some(second) if second < deadline => jobs.on_time += 1
        none if totals.last_mark() * 60 < deadline => jobs.undecided += 1
        else => jobs.late += 1
      }
    }
  }

  jobs
}

type ShortLimit = Int where 5 <= it <= 15

test "the figures match a queue that's run one job at a time" (
  starting_backlog: u8,
  stretches: Stretches,
  setting: Workers,
  limit: ShortLimit,
  skipped: (u8, u8),
) {
  totals = totals_of(starting_backlog, stretches)
  if totals.last_mark() == 0 { return }
  from = Int(skipped.0) % totals.last_mark()
  part = Span { from, to: totals.last_mark() - Int(skipped.1) % (totals.last_mark() - from) }
  for minutes in [all_of(totals), part] {
    expect real(totals, minutes, limit) == model(totals, 10, minutes, limit)
    expect imagined(Replay(totals, setting), minutes, limit)
      == model(totals, setting, minutes, limit)
  }
}
