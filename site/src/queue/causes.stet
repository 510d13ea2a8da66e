// Says why each pileup happened.
import ./bursts { Burst, has_burst }
import ./calm { calm_among, calm_minutes }
import ./evidence {
  Evidence, evidence_for, has_true_burst, has_true_rates, has_true_usual, kept_pace, never_ran_dry,
  stop_in,
}
import ./pileups {
  Limit, Pileup, comes_before, has_true_figures, is_whole_pileup, outlasts_its_waits,
}
import ./rates { Rate, Usual, in_same_time, is_level }
import ./spans { Span }
import ./stops { is_longest_stop }
import ./totals { Count, Totals }
import ./waits { wait_at }

// A smaller change than this isn't a cause.
const least_percent = 5
const least_jobs = 10

pub type Cause = surge | slowdown | both | unclear

pub data Finding {
  pileup: Pileup,
  // Whether it had already built up when the counts began.
  began_earlier: Bool,
  minutes_in_holes: Int,
  // The minutes of its longest stop. None is given if it has a hole.
  stop: Span?,
  // This is none if it began earlier, or has a hole.
  evidence: Evidence?,
}

// This is none if the pileup began earlier.
pub fn Finding.cause(self) -> Cause? {
  claim (result is none) == @began_earlier
  claim if result is some(cause) {
    cause == if @evidence is some(given) { weigh(given, @stop is not none) } else { :unclear }
  }

  // A small change is never blamed, though workers who stopped are.
  claim if result is some(:surge | :both) {
    @evidence is some(given)
      and given.usual is some(usual)
      and (rose_enough(given.arrivals, usual.arrivals) or given.burst is not none)
  }

  claim if result is some(:slowdown | :both) and @stop is none {
    @evidence is some(given)
      and (given.work.jobs == 0
        or (given.usual is some(usual) and fell_enough(given.work, usual.work)))
  }

  if @began_earlier { return none }
  evidence = @evidence else return :unclear
  weigh(evidence, @stop is not none)
}

// Returns the burst, if nothing else names the arrivals.
pub fn deciding_burst(evidence: Evidence) -> Burst? {
  claim every has_stop: Bool {
    is_named_anyway = weigh(Evidence { ..evidence, burst: none }, has_stop) is :surge | :both
    result == if is_named_anyway { none } else { evidence.burst }
  }

  if weigh(Evidence { ..evidence, burst: none }, false) is :surge | :both {
    none
  } else {
    evidence.burst
  }
}

fn weigh(evidence: Evidence, has_stop: Bool) -> Cause {
  // Workers are blamed only if they stopped, or finished fewer jobs than usual.
  claim if result is :slowdown | :both {
    has_stop
      or evidence.work.jobs == 0
      or (evidence.usual is some(usual) and evidence.work.hourly() < usual.work.hourly())
  }

  // Workers that did nothing while jobs waited are never let off, however quiet it usually is.
  claim if has_stop or evidence.work.jobs == 0 { result is :slowdown | :both }

  // If it was never calm, nothing else is named. Otherwise all that `compare` claims holds here
  // too.
  claim if evidence.usual is none { result is :slowdown | :unclear }
  claim if evidence.usual is some(usual) {
    result == compare(
      evidence.arrivals,
      evidence.work,
      usual,
      evidence.burst is not none,
      has_stop or evidence.work.jobs == 0,
    )
  }

  has_stopped = has_stop or evidence.work.jobs == 0
  match evidence.usual {
    some(usual) =>
      compare(evidence.arrivals, evidence.work, usual, evidence.burst is not none, has_stopped)
    none => if has_stopped { :slowdown } else { :unclear }
  }
}

// Whether the arrivals were at least 5% above usual, and 10 jobs more than that rate would bring.
pub spec fn rose_enough(arrivals: Rate, usual: Rate) -> Bool {
  arrivals.jobs * usual.minutes * 100 >= usual.jobs * arrivals.minutes * 105
    and (arrivals.jobs - 10) * usual.minutes >= usual.jobs * arrivals.minutes
}

// Whether the work was at least 5% below usual.
pub spec fn fell_enough(work: Rate, usual: Rate) -> Bool {
  work.jobs * usual.minutes * 100 <= usual.jobs * work.minutes * 95
}

// A side is blamed if its change isn't small, and it's either off by a factor of 1.5 or makes up a
// third of the two sides' gap. A burst or a stop is blamed whatever the averages are.
fn compare(arrivals: Rate, work: Rate, usual: Usual, had_burst: Bool, has_stopped: Bool) -> Cause {
  spec rise = max(arrivals.hourly() - usual.arrivals.hourly(), 0)
  spec fall = max(usual.work.hourly() - work.hourly(), 0)
  spec rose = rise > 0 and rose_enough(arrivals, usual.arrivals)
  spec fell = fall > 0 and fell_enough(work, usual.work)

  // Traffic isn't blamed unless it rose, and workers that kept their pace aren't blamed for a
  // surge.
  claim if not rose and not had_burst { result is :slowdown | :unclear }
  claim if not fell and not has_stopped { result is :surge | :unclear }
  claim if rose and fall == 0 and not has_stopped { result == :surge }

  // The cause is never left open if both sides changed enough.
  claim if rose and fell { result != :unclear }

  // However large one cause is, it never hides the other.
  spec is_steep_rise = arrivals.hourly() * 2 >= usual.arrivals.hourly() * 3
  spec is_steep_fall = work.hourly() * 3 <= usual.work.hourly() * 2
  claim if had_burst or (rose and is_steep_rise) { result is :surge | :both }
  claim if has_stopped or (fell and is_steep_fall) { result is :slowdown | :both }

  // A milder cause is named exactly when it makes up a third of the two changes.
  claim if rose and not is_steep_rise and not had_burst {
    (result is :surge | :both) == (rise * 3 >= rise + fall)
  }

  claim if fell and not is_steep_fall and not has_stopped {
    (result is :slowdown | :both) == (fall * 3 >= rise + fall)
  }

  extra = arrivals.hourly() - usual.arrivals.hourly()
  lost = usual.work.hourly() - work.hourly()
  is_surge = extra > 0
    and is_well_above(arrivals, usual.arrivals)
    and (extra * 2 >= usual.arrivals.hourly() or extra * 2 >= lost)
  is_slow = lost > 0
    and is_well_below(work, usual.work)
    and (lost * 3 >= usual.work.hourly() or lost * 2 >= extra)
  match (had_burst or is_surge, has_stopped or is_slow) {
    (true, true) => :both
    (true, false) => :surge
    (false, true) => :slowdown
    (false, false) => :unclear
  }
}

// These two don't use whole jobs an hour, which can double a quiet server's change.
fn is_well_above(rate: Rate, usual: Rate) -> Bool {
  (given, expected) = in_same_time(rate, usual)
  given - expected >= i128(least_jobs) * usual.minutes
    and (given - expected) * 100 >= expected * least_percent
}

fn is_well_below(rate: Rate, usual: Rate) -> Bool {
  (given, expected) = in_same_time(rate, usual)
  (expected - given) * 100 >= expected * least_percent
}

// Whether the pileup was there from the start, and grew by no more than a tenth.
pub spec fn began_earlier(totals: Totals, pileup: Pileup) -> Bool {
  pileup.marks.from == 0
    and pileup.peak <= totals.last_mark()
    and (totals.backlog(pileup.peak) - totals.starting_backlog) * 10 <= totals.starting_backlog
}

pub spec fn has_hole(totals: Totals, pileup: Pileup) -> Bool {
  any at in pileup.start()..min(pileup.end(), totals.last_mark()) { totals.minutes[at].is_in_hole }
}

spec fn waits_through_hole(totals: Totals, mark: Size) -> Bool {
  any at in mark..totals.last_mark() {
    totals.minutes[at].is_in_hole and (at - mark) * 60 < wait_at(totals, mark).seconds()
  }
}

// Returns the list that the page shows.
pub fn explain(totals: Totals, limit: Limit) -> List<Finding> {
  // Every wait that reaches the limit is in a pileup, and every pileup has such a wait.
  claim every mark in 0..=totals.last_mark() {
    if wait_at(totals, mark).seconds() >= limit * 60 { result.any(it => it.pileup.marks.has(mark)) }
  }

  claim every finding in result { finding.pileup.longest_wait.seconds() >= limit * 60 }
  claim every finding in result { has_true_figures(totals, finding.pileup) }
  claim every finding in result { is_whole_pileup(totals, finding.pileup.marks, limit) }
  claim every later in 0..result.size {
    every earlier in 0..later { comes_before(result[earlier].pileup, result[later].pileup) }
  }

  // A pileup never ends while a job that it held up is still waiting.
  claim every finding in result { outlasts_its_waits(totals, finding.pileup, limit) }

  // So a wait that reaches the limit, and runs through a hole, is never blamed on anyone.
  claim every finding in result {
    every mark in finding.pileup.marks.from..finding.pileup.marks.to {
      if wait_at(totals, mark).seconds() >= limit * 60 and waits_through_hole(totals, mark) {
        finding.minutes_in_holes > 0 and finding.cause() is none | some(:unclear)
      }
    }
  }

  // "Began earlier" comes before any other label.
  claim every finding in result {
    (finding.cause() is none) == began_earlier(totals, finding.pileup)
  }

  // Only a pileup that began earlier, or has a hole, goes without evidence.
  claim every finding in result {
    (finding.evidence is none)
      == (began_earlier(totals, finding.pileup) or has_hole(totals, finding.pileup))
  }

  // Nobody is blamed for a pileup that has a hole, and its holes are counted.
  claim every finding in result {
    if has_hole(totals, finding.pileup) {
      finding.stop is none and finding.cause() is none | some(:unclear)
    }
  }

  claim every finding in result {
    finding.minutes_in_holes
      == totals.minutes[finding.pileup.start()..finding.pileup.end()].count(it => it.is_in_hole)
  }

  claim every finding in result {
    if finding.evidence is some(evidence) { has_true_rates(totals, finding.pileup, evidence) }
  }

  claim every finding in result {
    if finding.evidence is some(evidence) { has_true_burst(totals, finding.pileup, evidence) }
  }

  // Workers are judged only by minutes that ended with jobs still waiting for them.
  claim every finding in result {
    if finding.evidence is some(evidence) { never_ran_dry(totals, evidence.slowest) }
  }

  // The usual rates come from calm minutes alone.
  spec truly_calm = calm_among(totals, result.map(finding => finding.pileup))
  claim every finding in result {
    if finding.evidence is some(evidence) { has_true_usual(totals, truly_calm, evidence) }
  }

  // Workers aren't blamed if they matched their best calm minute whenever they didn't catch up.
  claim every finding in result {
    every pace: Count {
      if kept_pace(totals, finding.pileup, pace) and rates.never_faster(totals, truly_calm, pace) {
        finding.cause() != :slowdown and finding.cause() != :both
      }
    }
  }

  // With no hole, a stop is always reported, and names the workers unless the pileup began earlier.
  claim every finding in result {
    has_hole(totals, finding.pileup)
      or is_longest_stop(totals, finding.pileup.start(), finding.pileup.end(), finding.stop)
  }

  claim every finding in result {
    if finding.stop is not none { finding.cause() is none | some(:slowdown | :both) }
  }

  // A burst always names the arrivals, wherever it is in the build-up and whatever else happened.
  claim every finding in result {
    if finding.evidence?.usual is some(usual)
        and has_burst(totals, finding.pileup, usual.arrivals) {
      finding.cause() is some(:surge | :both)
    }
  }

  // If the same number of jobs is queued every minute, no pileup is called a surge.
  claim if is_level(totals.minutes) {
    every finding in result { finding.cause() != :surge and finding.cause() != :both }
  }

  found = pileups.find(totals, limit)
  calm = calm_minutes(totals, found)
  found.map(pileup => {
    minutes_in_holes = totals.minutes[pileup.start()..pileup.end()].count(it => it.is_in_hole)
    is_complete = minutes_in_holes == 0
    is_earlier = is_inherited(totals, pileup)
    Finding {
      pileup,
      began_earlier: is_earlier,
      minutes_in_holes,
      stop: if is_complete { stop_in(totals, pileup) } else { none },
      evidence: if is_complete and not is_earlier {
        evidence_for(totals, calm, pileup)
      } else {
        none
      },
    }
  })
}

// Whether the pileup was there at the first mark, and never grew by more than a tenth.
fn is_inherited(totals: Totals, pileup: Pileup) -> Bool {
  pileup.marks.has(0) and totals.backlog(pileup.peak) * 10 <= totals.starting_backlog * 11
}
