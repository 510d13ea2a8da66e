import ./helpers { Stretches, calm_hour, draining_surge, only_pileup, steady, the_surge, totals_of }
import ./totals { Minute, max_count }

fn trend_of(minutes: [Minute]) -> Trend? {
  totals = Totals(0, minutes)
  trend(totals, only_pileup(totals))
}

fn forecast_of(minutes: [Minute], setting: Workers = 10) -> Forecast? {
  trend_of(minutes)?.forecast(setting)
}

test "a draining backlog clears at the recent rates, and sooner with more workers" {
  minutes = draining_surge
  expect forecast_of(minutes) == :clears_in(90)
  expect forecast_of(minutes, 20) == :clears_in(30)
  expect forecast_of(minutes, 13) == :clears_in(57)
  expect trend_of(minutes)?.workers_for_an_hour() == 13
}

test "a backlog that's level or growing isn't clearing" {
  expect forecast_of(the_surge, each(10, 40)) == :not_clearing
  expect forecast_of(the_surge, 41) == :clears_in(600)
  expect trend_of(the_surge)?.workers_for_an_hour() == 50
  expect trend_of(calm_hour + steady(20, 2000, 200))?.workers_for_an_hour() is none
}

test "a forecast goes up to 24 hours exactly" {
  expect forecast_of(the_surge + steady(15, 199, 200)) == :over_a_day
  expect forecast_of(calm_hour + steady(1, 1555, 100) + steady(15, 99, 100)) == :clears_in(1440)
  expect forecast_of(calm_hour + steady(1, 1556, 100) + steady(15, 99, 100)) == :over_a_day
}

test "only the minutes after the latest stop are used, and there's no forecast in a stop" {
  stop = calm_hour + steady(20, 100, 0)
  expect trend_of(stop) is none
  expect forecast_of(stop + steady(5, 100, 200)) == :clears_in(15)

  // Only 2 of this stop's minutes are among the last 15.
  expect forecast_of(stop + steady(13, 100, 200)) == :clears_in(7)

  // The latest stop isn't the longest, and four minutes aren't one.
  expect trend_of(stop + steady(3, 100, 200) + steady(5, 100, 0) + steady(2, 100, 200))?.minutes
    == 2
  expect trend_of(stop + steady(3, 100, 200) + steady(4, 100, 0))?.minutes == 7
}

test "a short pileup uses all of its minutes, and none from before it" {
  expect trend_of(calm_hour + steady(1, 1000, 100) + steady(7, 0, 100))
    == Trend { backlog: 200, minutes: 8, queued: 1000, finished: 800, least_discarded: 0 }
}

test "a purge isn't expected to go on, but steady discards are, whatever the setting" {
  purged = the_surge + steady(29, 100, 200) + steady(1, 100, 200, discarded: 3000)
  expect forecast_of(purged) == :clears_in(60)
  expect trend_of(purged)?.workers_for_an_hour() == 10
  discarding = the_surge + steady(30, 100, 80, discarded: 120)
  expect forecast_of(discarding) == :clears_in(90)
  expect forecast_of(discarding, 20) == :clears_in(50)
}

test "the work isn't rounded, though the replay's is" {
  // At 1.3×, the backlog of 90 falls by 0.9 a minute.
  expect forecast_of(steady(1, 93, 3) + steady(15, 3, 3), 13) == :clears_in(100)
}

test "the largest backlog and counts have a forecast" {
  totals = Totals(1_000_000_000_000_000, steady(15, 0, max_count, discarded: max_count))
  expect trend(totals, only_pileup(totals))?.forecast(100) == :over_a_day
}

// Runs the backlog on a minute at a time, in parts of a job that make the averages whole.
fn run_on(totals: Totals, start: Size, setting: Workers) -> Forecast? {
  var recent = List<Minute>()
  var stalled_for = 0
  for at in start..totals.last_mark() {
    minute = totals.minutes[at]
    stalled_for = if minute.finished == 0 and totals.backlog(at + 1) > 0 {
      stalled_for + 1
    } else {
      0
    }

    recent.push(minute)
    if recent.size > 15 { _ = recent.remove(0) }
    if stalled_for >= 5 { recent.clear() }
  }

  discards = (try recent.min_by(minute => minute.discarded)).discarded
  before = totals.backlog(totals.last_mark()) * 10 * recent.size
  var left = before
  for minutes in 1..=1440 {
    for minute in recent {
      left += minute.queued * 10 - minute.finished * setting - discards * 10
    }

    if left <= 0 { return :clears_in(minutes) }
  }

  if left < before { :over_a_day } else { :not_clearing }
}

test "a forecast matches a backlog that's run on a minute at a time" (
  starting_backlog: u8,
  stretches: Stretches,
  setting: Workers,
) {
  totals = totals_of(starting_backlog, stretches)
  pileup = pileups.find(totals, 5).first_where(it => it.is_open) else return
  for tried in [workers.actual, setting] {
    expect trend(totals, pileup)?.forecast(tried) == run_on(totals, pileup.start(), tried)
  }
}
