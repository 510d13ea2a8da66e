// Says when a pileup will clear, if the counts end in it.
import ../units { minutes_a_day }
import ./pileups { Pileup }
import ./rates { jobs_finished, jobs_queued }
import ./stops { is_stop }
import ./totals { Count, Totals, tally }
import ./workers { Workers }

const recent_minutes = 15

pub type Forecast = clears_in(minutes: Int) | over_a_day | not_clearing

// The final backlog, and the recent minutes' counts. Those are kept as sums, so nothing's rounded.
pub data Trend {
  backlog: Int,
  minutes: Size,
  queued: Int,
  finished: Int,
  // The lowest count is used, so that a short purge isn't expected to go on.
  least_discarded: Count,
} where backlog > 0 and minutes > 0 and finished >= 0

// Whether the minutes from `first` on are among the pileup's last 15, and after all of its stops.
spec fn is_recent(totals: Totals, pileup: Pileup, first: Int) -> Bool {
  end = totals.last_mark()
  first >= max(pileup.start(), end - 15) and every from in pileup.start()..end {
    every to in from..=end {
      if is_stop(totals, from, to) { to <= first }
    }
  }
}

// Whether the trend has the final backlog, and the counts of all the recent minutes and no others.
spec fn is_trend(totals: Totals, pileup: Pileup, found: Trend) -> Bool {
  first = totals.last_mark() - found.minutes
  if not is_recent(totals, pileup, first) or is_recent(totals, pileup, first - 1) { return false }
  recent = totals.minutes[first..]
  found.backlog == totals.backlog(totals.last_mark())
    and found.queued == jobs_queued(recent)
    and found.finished == jobs_finished(recent)
    and recent.any(minute => minute.discarded == found.least_discarded)
    and recent.all(minute => minute.discarded >= found.least_discarded)
}

// This is none if the counts end in a stop.
pub fn trend(totals: Totals, pileup: Pileup) -> Trend? {
  require pileup.start() < totals.last_mark() and totals.backlog(totals.last_mark()) > 0
  claim (result is none)
    == any from in pileup.start()..totals.last_mark() { is_stop(totals, from, totals.last_mark()) }
  claim if result is some(found) { is_trend(totals, pileup, found) }

  end = totals.last_mark()
  running_since = stops.end_of_latest(totals, pileup.start(), end) else pileup.start()
  recent = totals.minutes[max(running_since, end - recent_minutes)..]
  least_discarded = try recent.map(minute => minute.discarded).min()
  sum = tally(recent)
  Trend {
    backlog: totals.backlog(end),
    minutes: recent.size,
    queued: sum.queued,
    finished: sum.finished,
    least_discarded,
  }
}

// The backlog after so many more minutes at the recent rates. It's multiplied by ten times the
// number of recent minutes, which makes every average whole.
spec fn Trend.left_after(self, minutes: Int, setting: Workers) -> Int {
  @backlog * 10 * @minutes
    - minutes * (@finished * setting + @least_discarded * 10 * @minutes - @queued * 10)
}

// Returns the forecast with this many workers from now on.
pub fn Trend.forecast(self, setting: Workers) -> Forecast {
  // It's never said to clear before it would, or a whole minute after.
  claim if result is :clears_in(minutes) {
    1 <= minutes <= 1440 and @left_after(minutes, setting) <= 0 < @left_after(minutes - 1, setting)
  }

  claim (result is :not_clearing) == (@left_after(1, setting) >= @left_after(0, setting))
  claim (result is :clears_in(1..=60)) == (@left_after(60, setting) <= 0)
  claim (result is :clears_in(_)) == (@left_after(1440, setting) <= 0)

  // The backlog falls by this much in ten times the recent minutes, which is a whole number.
  fall = @finished * setting + (@least_discarded * @minutes - @queued) * 10
  if fall <= 0 { return :not_clearing }
  minutes = (@backlog * @minutes * 10).ceil_div(fall)
  if minutes > minutes_a_day { :over_a_day } else { :clears_in(minutes) }
}

// Returns the lowest setting that would clear it in an hour or less.
pub fn Trend.workers_for_an_hour(self) -> Workers? {
  claim if result is some(found) { @left_after(60, found) <= 0 }
  claim every setting: Workers {
    if @left_after(60, setting) <= 0 { result is some(found) and found <= setting }
  }

  for setting in workers.actual..=workers.most {
    if @forecast(setting) is :clears_in(1..=60) { return setting }
  }

  none
}
