// How fast jobs came and went, and how fast they usually do.
import ../units { minutes_a_day }
import ./spans { Span }
import ./totals { Count, Minute, Totals, max_count, tally }

const enough_minutes = 60

// These are in jobs an hour, rounded down.
pub data RoundedRates { queued: Int, finished: Int, discarded: Int }

// So many jobs in so many minutes, with nothing rounded away.
pub data Rate { jobs: Int, minutes: Size } where jobs >= 0 and minutes > 0

pub fn Rate.hourly(self) -> Int {
  claim is_hourly_rate(result, @jobs, @minutes)

  @jobs * 60 / @minutes
}

// Returns the jobs that each rate would bring in the product of their two lengths.
pub fn in_same_time(one: Rate, other: Rate) -> (i128, i128) {
  (i128(one.jobs) * other.minutes, i128(other.jobs) * one.minutes)
}

// Whether the same number of jobs was queued every minute.
pub spec fn is_level(minutes: [Minute]) -> Bool {
  every minute in minutes { minute.queued == minutes[0].queued }
}

// Whether `rate` is the jobs an hour, rounded down, that make `jobs` in so many minutes.
pub spec fn is_hourly_rate(rate: Int, jobs: Int, minutes: Int) -> Bool {
  rate * minutes <= jobs * 60 < (rate + 1) * minutes
}

pub spec fn is_rate(rate: Rate, jobs: Int, minutes: Int) -> Bool {
  rate.jobs == jobs and rate.minutes == minutes
}

pub spec fn jobs_queued(minutes: [Minute]) -> Int { minutes.sum(minute => minute.queued) }

pub spec fn jobs_finished(minutes: [Minute]) -> Int { minutes.sum(minute => minute.finished) }

pub fn rounded(minutes: [Minute]) -> RoundedRates {
  require not minutes.is_empty()
  claim is_hourly_rate(result.queued, jobs_queued(minutes), minutes.size)
  claim is_hourly_rate(result.finished, jobs_finished(minutes), minutes.size)
  claim is_hourly_rate(result.discarded, minutes.sum(minute => minute.discarded), minutes.size)

  sum = tally(minutes)
  RoundedRates {
    queued: sum.queued * 60 / minutes.size,
    finished: sum.finished * 60 / minutes.size,
    discarded: sum.discarded * 60 / minutes.size,
  }
}

pub fn arrivals_in(minutes: [Minute]) -> Rate {
  require not minutes.is_empty()
  claim is_rate(result, jobs_queued(minutes), minutes.size)
  claim if is_level(minutes) { result.hourly() == minutes[0].queued * 60 }

  Rate { jobs: minutes.sum(minute => minute.queued), minutes: minutes.size }
}

pub fn work_in(minutes: [Minute]) -> Rate {
  require not minutes.is_empty()
  claim is_rate(result, jobs_finished(minutes), minutes.size)
  claim every pace: Count {
    if minutes.all(minute => minute.finished >= pace) { result.hourly() >= pace * 60 }
  }

  claim every pace: Count {
    if minutes.all(minute => minute.finished <= pace) { result.hourly() <= pace * 60 }
  }

  Rate { jobs: minutes.sum(minute => minute.finished), minutes: minutes.size }
}

// Where the usual rates were taken from, best first.
pub type Basis = other_days | nearby

pub data Usual { arrivals: Rate, work: Rate, basis: Basis }

pub spec fn is_rising(indexes: [Size]) -> Bool {
  every later in 0..indexes.size {
    every earlier in 0..later { indexes[earlier] < indexes[later] }
  }
}

// The calm minutes that are exactly `day` days after one of `span`'s.
spec fn on_day(calm: [Size], span: Span, day: Int) -> [Size] {
  calm.filter(at => span.from + day * 1440 <= at < span.to + day * 1440)
}

spec fn same_hours_of(calm: [Size], span: Span) -> [Size] {
  range_list(-7, 8).flat_map(day => on_day(calm, span, day))
}

// The last 60 calm minutes before `mark`, or the first 60 of all if there weren't that many.
spec fn nearest_to(calm: [Size], mark: Size) -> [Size] {
  earlier = calm.count(at => at < mark)
  if earlier >= 60 { calm[earlier - 60..earlier] } else { calm[..min(calm.size, 60)] }
}

// Whether `found` is the average of the minutes that have these indexes.
spec fn is_average_of(totals: Totals, indexes: [Size], found: Usual) -> Bool {
  minutes = indexes.map(at => totals.minutes.get(at) else Minute {})
  is_rate(found.arrivals, jobs_queued(minutes), minutes.size)
    and is_rate(found.work, jobs_finished(minutes), minutes.size)
}

// Other days are used if they have an hour of calm minutes, and as many as `span` has.
pub spec fn is_usual_for(totals: Totals, calm: [Size], span: Span, found: Usual) -> Bool {
  opaque
  same_hours = same_hours_of(calm, span)
  if same_hours.size >= 60 and same_hours.size >= span.to - span.from {
    found.basis == :other_days and is_average_of(totals, same_hours, found)
  } else {
    found.basis == :nearby and is_average_of(totals, nearest_to(calm, span.from), found)
  }
}

// Whether none of the minutes that have these indexes finished more than `pace` jobs.
pub spec fn never_faster(totals: Totals, indexes: [Size], pace: Count) -> Bool {
  every at in indexes {
    at < totals.last_mark() and totals.minutes[at].finished <= pace
  }
}

// Returns what `span` would have been like on an ordinary day. `calm` has the indexes of the
// minutes that are fit to compare with, in order.
pub fn usual(totals: Totals, calm: [Size], span: Span) -> Usual? {
  proved require is_rising(calm) and every at in calm { at < totals.last_mark() }
  claim (result is none) == calm.is_empty()
  claim if result is some(found) { is_usual_for(totals, calm, span, found) }
  claim every pace: Count {
    if never_faster(totals, calm, pace) and result is some(found) {
      found.work.hourly() <= pace * 60
    }
  }

  claim if is_level(totals.minutes) and result is some(found) {
    found.arrivals.hourly() == totals.minutes[0].queued * 60
  }

  if calm.is_empty() { return none }
  same_hours = on_other_days(calm, span)
  (basis, minutes) = if same_hours.size >= max(enough_minutes, span.length()) {
    (Basis.other_days, same_hours.map(at => totals.minutes[at]))
  } else {
    (Basis.nearby, hour_before(calm, span.from).map(at => totals.minutes[at]))
  }

  Usual { arrivals: arrivals_in(minutes), work: work_in(minutes), basis }
}

// Traffic follows the sun, so the fairest comparison is with the same hours of the days around.
fn on_other_days(calm: [Size], span: Span) -> List<Size> {
  proved require is_rising(calm)
  claim result == same_hours_of(calm, span)

  var found = List<Size>()
  for day in -7..=7 {
    invariant found == range_list(-7, day).flat_map(done => on_day(calm, span, done))

    from = calm.partition_point(at => at < span.from + day * minutes_a_day)
    to = calm.partition_point(at => at < span.to + day * minutes_a_day)
    prove calm[from..to] == on_day(calm, span, day) by {
      filter_keeps_slice(calm, from, to, at => span.from + day * 1440 <= at < span.to + day * 1440)
    }

    found.extend(calm[from..to])
  }

  found
}

proof fn filter_keeps_slice(items: [Size], from: Int, to: Int, keep: fn(Size) -> Bool) {
  require 0 <= from <= to <= items.size
  require every at, item in items { keep(item) == (from <= at < to) }
  claim items.filter(keep) == items[from..to]

  filter_none(items[..from], keep)
  filter_all(items[from..to], keep)
  filter_none(items[to..], keep)  // Nothing after the slice is kept either.
}

// If there wasn't a calm hour before `mark`, later minutes make up the rest.
fn hour_before(calm: [Size], mark: Size) -> [Size] {
  proved require is_rising(calm)
  claim result == nearest_to(calm, mark)

  from = max(calm.partition_point(at => at < mark) - enough_minutes, 0)
  calm[from..min(from + enough_minutes, calm.size)]
}

// Whether `stretch` is inside `span`, and no stretch of its length there finished fewer jobs.
pub spec fn is_slowest(minutes: [Minute], span: Span, stretch: Span) -> Bool {
  opaque
  length = stretch.to - stretch.from
  span.from <= stretch.from
    and stretch.to <= span.to <= minutes.size
    and every from in span.from..=span.to - length {
      jobs_finished(minutes[stretch.from..stretch.to])
        <= jobs_finished(minutes[from..from + length])
    }
}

// Returns the `length` minutes in a row, within `span`, in which the fewest jobs were finished.
pub fn slowest(totals: Totals, span: Span, length: Size) -> Span {
  require 0 < length <= span.length() and span.to <= totals.last_mark()
  claim result.to - result.from == length and is_slowest(totals.minutes, span, result)

  var best = Span { from: span.from, to: span.from + length }
  var fewest = Int.max_value()
  for from in span.from..span.to - length + 1 {
    invariant span.from <= best.from and best.to <= span.to and best.to - best.from == length
    invariant if from == span.from {
      best.from == from and fewest == Int.max_value()
    } else {
      fewest == jobs_finished(totals.minutes[best.from..best.to])
    }

    invariant every tried in span.from..from {
      fewest <= jobs_finished(totals.minutes[tried..tried + length])
    }

    finished = totals.minutes[from..from + length].sum(minute => minute.finished)
    if finished < fewest {
      (best, fewest) = (Span { from, to: from + length }, finished)
    }
  }

  best
}
