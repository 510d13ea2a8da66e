// How fast jobs came and went, and how fast they usually do. Rates are in jobs an hour, so that
// whole numbers are fine enough even for a quiet server.
import ./spans { Span }
import ./totals { Minute, Totals, tally }

pub const minutes_a_day = 1440
const enough_minutes = 60

pub data Rates { queued: Int, finished: Int, discarded: Int }

// Whether the same number of jobs was queued every minute.
pub spec fn is_level(minutes: [Minute]) -> Bool {
  every minute in minutes { minute.queued == minutes[0].queued }
}

pub fn average(minutes: [Minute]) -> Rates {
  require not minutes.is_empty()
  claim if is_level(minutes) { result.queued == minutes[0].queued * 60 }

  proof if is_level(minutes) {
    sum_bounds(minutes, minute => minute.queued, minutes[0].queued, minutes[0].queued)
  }

  sum = tally(minutes)
  Rates {
    queued: sum.queued * 60 / minutes.size,
    finished: sum.finished * 60 / minutes.size,
    discarded: sum.discarded * 60 / minutes.size,
  }
}

// Where the usual rates were taken from, best first.
pub type Basis = other_days | nearby

pub data Usual { arrivals: Int, work: Int, basis: Basis }

// Returns what `span` would have been like on an ordinary day. `calm` has the indexes of the
// minutes that are fit to compare with, in order.
pub fn usual(totals: Totals, calm: [Size], span: Span) -> Usual? {
  claim (result is none) == calm.is_empty()
  claim if is_level(totals.minutes) and result is some(found) {
    found.arrivals == totals.minutes[0].queued * 60
  }

  if calm.is_empty() { return none }
  same_hours = on_other_days(calm, span)
  (basis, minutes) = if same_hours.size >= max(enough_minutes, span.length()) {
    (Basis.other_days, same_hours.map(at => totals.minutes[at]))
  } else {
    (Basis.nearby, hour_before(calm, span.from).map(at => totals.minutes[at]))
  }

  rates = average(minutes)
  Usual { arrivals: rates.queued, work: rates.finished, basis }
}

// Traffic follows the sun, so the fairest comparison is with the same hours of the days around.
fn on_other_days(calm: [Size], span: Span) -> List<Size> {
  var found = List<Size>()
  for day in -7..=7 {
    from = calm.partition_point(at => at < span.from + day * minutes_a_day)
    to = calm.partition_point(at => at < span.to + day * minutes_a_day)
    found.extend(calm[from..to])
  }

  found
}

// If there wasn't a calm hour before `mark`, later minutes make up the rest.
fn hour_before(calm: [Size], mark: Size) -> [Size] {
  from = max(calm.partition_point(at => at < mark) - enough_minutes, 0)
  calm[from..min(from + enough_minutes, calm.size)]
}

// Returns the `length` minutes in a row, within `span`, in which the fewest jobs were finished.
pub fn slowest(totals: Totals, span: Span, length: Size) -> Span {
  require 0 < length <= span.length()

  var best = Span { from: span.from, to: span.from + length }
  var fewest = Int.max_value()
  for from in span.from..=span.to - length {
    finished = totals.minutes[from..from + length].sum(minute => minute.finished)
    if finished < fewest {
      (best, fewest) = (Span { from, to: from + length }, finished)
    }
  }

  best
}
