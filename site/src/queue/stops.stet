// Finds when the workers did nothing, though jobs were waiting for them.
import ./spans { Span }
import ./totals { Totals }

const least_minutes = 5

spec fn is_stalled(totals: Totals, at: Int) -> Bool {
  0 <= at < totals.last_mark() and totals.minutes[at].finished == 0 and totals.backlog(at + 1) > 0
}

// Whether these are five or more minutes, each with nothing finished and jobs left waiting.
pub spec fn is_stop(totals: Totals, from: Int, to: Int) -> Bool {
  from + 5 <= to and every at in from..to { is_stalled(totals, at) }
}

// Whether `found` is the longest stop between these marks, and the earliest if there's a tie. It's
// none only if there was no stop.
pub spec fn is_longest_stop(totals: Totals, start: Int, end: Int, found: Span?) -> Bool {
  (if found is some(stop) {
    start <= stop.from and stop.to <= end and is_stop(totals, stop.from, stop.to)
  })
    and every from in start..end {
      every to in from..=end {
        if is_stop(totals, from, to) {
          found is some(stop)
            and (stop.length() > to - from or (stop.length() == to - from and stop.from <= from))
        }
      }
    }
}

pub fn longest(totals: Totals, start: Size, end: Size) -> Span? {
  require start <= end <= totals.last_mark()
  claim is_longest_stop(totals, start, end, result)

  var found: Span? = none
  var from = start
  for at in start..end {
    // The workers have done nothing since `from`, but not for longer.
    invariant start <= from <= at and every done in from..at { is_stalled(totals, done) }
    invariant from == start or not is_stalled(totals, from - 1)

    // The answer is right for the minutes so far.
    invariant is_longest_stop(totals, start, at, found)

    if totals.minutes[at].finished > 0 or totals.backlog(at + 1) <= 0 {
      from = at + 1
    } else if at + 1 - from > (found?.length() else (least_minutes - 1)) {
      found = Span { from, to: at + 1 }
    }
  }

  found
}

// Whether a stop between these marks ended at `found`, and none ended later. It's none only if
// there was no stop.
pub spec fn is_end_of_latest(totals: Totals, start: Int, end: Int, found: Size?) -> Bool {
  (if found is some(to) { start + 5 <= to <= end and is_stop(totals, to - 5, to) })
    and every from in start..end {
      every to in from..=end {
        if is_stop(totals, from, to) { found is some(latest) and to <= latest }
      }
    }
}

// Returns the mark at which the latest stop between these marks ended.
pub fn end_of_latest(totals: Totals, start: Size, end: Size) -> Size? {
  require start <= end <= totals.last_mark()
  claim is_end_of_latest(totals, start, end, result)

  for to in reverse start + least_minutes..=end {
    invariant every later in to + 1..=end { not is_stop(totals, later - 5, later) }

    if longest(totals, to - least_minutes, to) is not none { return to }
  }

  none
}
