import ./causes { Cause }
import ./findings { explain }
import ./pileups { Limit, Pileup }
import ./totals { Backlog, Count, Minute, Totals }

// Returns the minutes that a long gap between two lines is read as.
pub fn hole(length: Size) -> List<Minute> { List.filled(length, Minute { is_in_hole: true }) }

// Returns `length` minutes that all have the same counts.
pub fn steady(length: Size, queued: Count, finished: Count, discarded: Count = 0) -> List<Minute> {
  List.filled(length, Minute { queued, finished, discarded })
}

pub const calm_hour = steady(60, 100, 100)

// A calm hour, and then 20 minutes that build a backlog of 12,000 jobs.
pub const the_surge = calm_hour + steady(20, 800, 200)

// The counts end at 01:50, with 9,000 of the surge's jobs still waiting.
pub const draining_surge = the_surge + steady(30, 100, 200)

// The surge drains by 100 jobs a minute, and is gone by 03:20.
pub const drained_surge = the_surge + steady(120, 100, 200) + steady(10, 100, 100)

pub fn only_pileup(totals: Totals, limit: Limit = 5) -> Pileup {
  [pileup] = pileups.find(totals, limit) else panic("there's one pileup")
  pileup
}

pub fn causes_of(minutes: [Minute], starting_backlog: Backlog = 0) -> List<Cause> {
  explain(Totals(starting_backlog, minutes), 5).map(finding => finding.cause)
}

// Returns each pileup's cause, and the start and length of its stop.
pub fn stops_of(
  minutes: [Minute],
  starting_backlog: Backlog = 0,
  limit: Limit = 5,
) -> List<(Cause, (Int, Int)?)> {
  explain(Totals(starting_backlog, minutes), limit)
    .map(finding => (finding.cause, finding.stop.map(stop => (stop.from, stop.length()))))
}

type Few = Int where 0 <= it <= 12
type Run = Int where 1 <= it <= 9

// So many minutes with the same small counts.
pub data Stretch { length: Run, queued: Few, finished: Few, discarded: Few, is_stopped: Bool }
pub type Stretches = List<Stretch> where it.size <= 8

// Returns consistent counts, in which no more jobs leave than are there.
pub fn totals_of(starting_backlog: u8, stretches: [Stretch]) -> Totals {
  var minutes = List<Minute>()
  var waiting = Int(starting_backlog)
  for stretch in stretches {
    for _ in 0..stretch.length {
      waiting += stretch.queued
      finished = if stretch.is_stopped { 0 } else { min(stretch.finished, waiting) }
      discarded = min(stretch.discarded / 4, waiting - finished)
      waiting -= finished + discarded
      minutes.push(Minute { queued: stretch.queued, finished, discarded })
    }
  }

  Totals(starting_backlog, minutes)
}
