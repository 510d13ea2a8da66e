// Chooses the label for a pileup.
import ./bursts { Burst }
import ./evidence { Evidence }
import ./pileups { Pileup }
import ./rates { Rate, Usual, in_same_time }
import ./spans { Span }
import ./totals { Totals }

// A smaller change than this isn't a cause.
const least_percent = 5
const least_jobs = 10

// A pileup's cause is `earlier` if it had already built up when the counts began.
pub type Cause = surge | slowdown | both | unclear | earlier

// Whether the pileup was there from the start, and grew by no more than a tenth.
pub spec fn began_earlier(totals: Totals, pileup: Pileup) -> Bool {
  pileup.marks.from == 0
    and pileup.peak <= totals.last_mark()
    and (totals.backlog(pileup.peak) - totals.starting_backlog) * 10 <= totals.starting_backlog
}

// Whether the pileup was there at the first mark, and never grew by more than a tenth.
pub fn is_inherited(totals: Totals, pileup: Pileup) -> Bool {
  pileup.marks.has(0) and totals.backlog(pileup.peak) * 10 <= totals.starting_backlog * 11
}

// Returns the cause of a pileup that has evidence. A burst or a stop is blamed whatever the
// averages are.
pub fn weigh(evidence: Evidence, stop: Span?) -> Cause {
  spec did_no_work = stop is not none or evidence.work.jobs == 0
  claim result != :earlier

  // Workers are blamed only if they stopped, or finished fewer jobs than usual.
  claim if result is :slowdown | :both {
    did_no_work or (evidence.usual is some(usual) and evidence.work.hourly() < usual.work.hourly())
  }

  // Workers that did nothing while jobs waited are never let off, however quiet it usually is.
  claim if did_no_work { result is :slowdown | :both }

  // If it was never calm, nothing else is named. Otherwise so is a burst, and just what `compare`
  // blames.
  claim if evidence.usual is none { result is :slowdown | :unclear }
  claim if evidence.usual is some(usual) {
    blame = compare(evidence.arrivals, evidence.work, usual)
    (result is :surge | :both) == (blame.arrivals or evidence.burst is not none)
      and (result is :slowdown | :both) == (blame.workers or did_no_work)
  }

  var blame = Blame {}
  if evidence.usual is some(usual) {
    blame = compare(evidence.arrivals, evidence.work, usual)
    if evidence.burst is not none { blame.arrivals = true }
  }

  if stop is not none or evidence.work.jobs == 0 { blame.workers = true }
  blame.cause()
}

// Returns the burst, if nothing else names the arrivals.
pub fn deciding_burst(evidence: Evidence) -> Burst? {
  claim every stop: Span? {
    is_named_anyway = weigh(Evidence { ..evidence, burst: none }, stop) is :surge | :both
    result == if is_named_anyway { none } else { evidence.burst }
  }

  without_burst = Evidence { ..evidence, burst: none }
  if weigh(without_burst, none) is :surge | :both { none } else { evidence.burst }
}

// Which sides of the queue a pileup is put down to.
data Blame { arrivals: Bool = false, workers: Bool = false }

fn Blame.cause(self) -> Cause {
  if @arrivals and @workers { return :both }
  if @arrivals { return :surge }
  if @workers { :slowdown } else { :unclear }
}

// Whether the arrivals were at least 5% above usual, and 10 jobs more than that rate would bring.
pub spec fn rose_enough(arrivals: Rate, usual: Rate) -> Bool {
  arrivals.jobs * usual.minutes * 100 >= usual.jobs * arrivals.minutes * 105
    and (arrivals.jobs - 10) * usual.minutes >= usual.jobs * arrivals.minutes
}

// Whether the work was at least 5% below usual.
pub spec fn fell_enough(work: Rate, usual: Rate) -> Bool {
  work.jobs * usual.minutes * 100 <= usual.jobs * work.minutes * 95
}

// A side is blamed if its change isn't small, and it's either off by a factor of 1.5 or makes up a
// third of the two sides' gap.
fn compare(arrivals: Rate, work: Rate, usual: Usual) -> Blame {
  spec rise = max(arrivals.hourly() - usual.arrivals.hourly(), 0)
  spec fall = max(usual.work.hourly() - work.hourly(), 0)
  spec rose = rise > 0 and rose_enough(arrivals, usual.arrivals)
  spec fell = fall > 0 and fell_enough(work, usual.work)

  // Traffic isn't blamed unless it rose, and workers that kept their pace aren't blamed for a
  // surge.
  claim if not rose { not result.arrivals }
  claim if not fell { not result.workers }
  claim if rose and fall == 0 { result.arrivals and not result.workers }

  // The cause is never left open if both sides changed enough.
  claim if rose and fell { result.arrivals or result.workers }

  // However large one cause is, it never hides the other.
  spec is_steep_rise = arrivals.hourly() * 2 >= usual.arrivals.hourly() * 3
  spec is_steep_fall = work.hourly() * 3 <= usual.work.hourly() * 2
  claim if rose and is_steep_rise { result.arrivals }
  claim if fell and is_steep_fall { result.workers }

  // A milder cause is named exactly when it makes up a third of the two changes.
  claim if rose and not is_steep_rise { result.arrivals == (rise * 3 >= rise + fall) }
  claim if fell and not is_steep_fall { result.workers == (fall * 3 >= rise + fall) }

  extra = arrivals.hourly() - usual.arrivals.hourly()
  lost = usual.work.hourly() - work.hourly()
  is_surge = extra > 0
    and is_well_above(arrivals, usual.arrivals)
    and (extra * 2 >= usual.arrivals.hourly() or extra * 2 >= lost)
  is_slow = lost > 0
    and is_well_below(work, usual.work)
    and (lost * 3 >= usual.work.hourly() or lost * 2 >= extra)
  Blame { arrivals: is_surge, workers: is_slow }
}

// These two don't use whole jobs an hour, which can double a quiet server's change.
fn is_well_above(rate: Rate, usual: Rate) -> Bool {
  (given, expected) = in_same_time(rate, usual)
  given - expected >= i128(least_jobs) * usual.minutes
    and (given - expected) * 100 >= expected * least_percent
}

fn is_well_below(rate: Rate, usual: Rate) -> Bool {
  (given, expected) = in_same_time(rate, usual)
  (expected - given) * 100 >= expected * least_percent
}
