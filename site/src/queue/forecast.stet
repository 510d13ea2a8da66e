// Says when a pileup will clear, if the counts end in it.
import ./pileups { Pileup }
import ./rates { minutes_a_day }
import ./stops
import ./totals { Count, Totals, tally }
import ./workers { Workers }

const recent_minutes = 15

pub type Forecast = clears_in(minutes: Int) | over_a_day | not_clearing

// The final backlog, and the recent minutes' counts. Those are kept as sums, so nothing's rounded.
pub data Trend {
  backlog: Int,
  minutes: Size,
  queued: Int,
  finished: Int,
  // The lowest count is used, so that a short purge isn't expected to go on.
  least_discarded: Count,
} where backlog > 0 and minutes > 0 and finished >= 0

// This is none if the counts end in a stop.
pub fn trend(totals: Totals, pileup: Pileup) -> Trend? {
  require pileup.start() < totals.last_mark() and totals.backlog(totals.last_mark()) > 0

  end = totals.last_mark()
  running_since = stops.end_of_latest(totals, pileup.start(), end) else pileup.start()
  recent = totals.minutes[max(running_since, end - recent_minutes)..]
  least_discarded = try recent.map(minute => minute.discarded).min()
  sum = tally(recent)
  Trend {
    backlog: totals.backlog(end),
    minutes: recent.size,
    queued: sum.queued,
    finished: sum.finished,
    least_discarded,
  }
}

// Returns the forecast with this many workers from now on.
pub fn Trend.forecast(self, setting: Workers) -> Forecast {
  // The backlog falls by this much in ten times the recent minutes, which is a whole number.
  fall = @finished * setting + (@least_discarded * @minutes - @queued) * 10
  if fall <= 0 { return :not_clearing }
  minutes = (@backlog * @minutes * 10).ceil_div(fall)
  if minutes > minutes_a_day { :over_a_day } else { :clears_in(minutes) }
}

// Returns the lowest setting that would clear it in an hour or less.
pub fn Trend.workers_for_an_hour(self) -> Workers? {
  workers.lowest(setting => @forecast(setting) is :clears_in(minutes) and minutes <= 60)
}
