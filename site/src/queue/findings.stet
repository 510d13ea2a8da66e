// Puts each pileup together with its evidence and its cause.
import ./bursts { has_burst }
import ./calm { calm_among, calm_minutes }
import ./causes { Cause, began_earlier, fell_enough, is_inherited, rose_enough, weigh }
import ./evidence {
  Evidence, evidence_for, has_true_burst, has_true_rates, has_true_usual, kept_pace, never_ran_dry,
  stop_in,
}
import ./pileups {
  Limit, Pileup, comes_before, has_jobs_waiting, has_true_figures, is_whole_pileup,
  outlasts_its_waits,
}
import ./rates { is_level, is_rising }
import ./spans { Span }
import ./stops { is_longest_stop }
import ./totals { Count, Totals }
import ./waits { wait_at }

pub type Finding {
  pub readonly pileup: Pileup,
  pub readonly cause: Cause,
  pub readonly minutes_in_holes: Int,
  // The minutes of its longest stop. None is given if it has a hole.
  pub readonly stop: Span?,
  // This is none if it began earlier, or has a hole.
  pub readonly evidence: Evidence?,
}
  // Unless it began earlier, its cause is the one that its evidence shows.
  claim @cause == :earlier
    or @cause == if @evidence is some(given) { weigh(given, @stop) } else { :unclear }
  // A small change is never blamed, though workers who stopped are.
  claim if @cause is :surge | :both {
    @evidence is some(given)
      and given.usual is some(usual)
      and (rose_enough(given.arrivals, usual.arrivals) or given.burst is not none)
  }
  claim if @cause is :slowdown | :both and @stop is none {
    @evidence is some(given)
      and (given.work.jobs == 0
        or (given.usual is some(usual) and fell_enough(given.work, usual.work)))
  }

// A pileup with a hole gets no replay figures, suggested setting or forecast.
pub fn Finding.has_hole(self) -> Bool { @minutes_in_holes > 0 }

pub spec fn has_hole(totals: Totals, pileup: Pileup) -> Bool {
  any at in pileup.start()..min(pileup.end(), totals.last_mark()) { totals.minutes[at].is_in_hole }
}

spec fn waits_through_hole(totals: Totals, mark: Size) -> Bool {
  any at in mark..totals.last_mark() {
    totals.minutes[at].is_in_hole and (at - mark) * 60 < wait_at(totals, mark).seconds()
  }
}

// Returns the list that the page shows. Its claims are in six groups.
pub fn explain(totals: Totals, limit: Limit) -> List<Finding> {
  // 1. Where the pileups are.

  // Every wait that reaches the limit is in a pileup, and every pileup has such a wait.
  claim every mark in 0..=totals.last_mark() {
    if wait_at(totals, mark).seconds() >= limit * 60 { result.any(it => it.pileup.marks.has(mark)) }
  }

  claim every finding in result { finding.pileup.longest_wait.seconds() >= limit * 60 }
  claim every finding in result { has_true_figures(totals, finding.pileup) }
  claim every finding in result { is_whole_pileup(totals, finding.pileup.marks, limit) }
  claim every later in 0..result.size {
    every earlier in 0..later { comes_before(result[earlier].pileup, result[later].pileup) }
  }

  // A pileup never ends while a job that it held up is still waiting.
  claim every finding in result { outlasts_its_waits(totals, finding.pileup, limit) }

  // 2. Pileups that began earlier.

  // "Began earlier" comes before any other label.
  claim every finding in result {
    (finding.cause == :earlier) == began_earlier(totals, finding.pileup)
  }

  // 3. Holes.

  // Nobody is blamed for a pileup that has a hole, and its holes are counted.
  claim every finding in result {
    if has_hole(totals, finding.pileup) {
      finding.stop is none and finding.cause is :earlier | :unclear
    }
  }

  claim every finding in result {
    finding.minutes_in_holes
      == totals.minutes[finding.pileup.start()..finding.pileup.end()].count(it => it.is_in_hole)
  }

  // A wait that reaches the limit, and runs through a hole, is never blamed on anyone.
  claim every finding in result {
    every mark in finding.pileup.marks.from..finding.pileup.marks.to {
      if wait_at(totals, mark).seconds() >= limit * 60 and waits_through_hole(totals, mark) {
        finding.minutes_in_holes > 0 and finding.cause is :earlier | :unclear
      }
    }
  }

  // 4. The rates.

  // Only a pileup that began earlier, or has a hole, goes without evidence.
  claim every finding in result {
    (finding.evidence is none)
      == (began_earlier(totals, finding.pileup) or has_hole(totals, finding.pileup))
  }

  claim every finding in result {
    if finding.evidence is some(evidence) { has_true_rates(totals, finding.pileup, evidence) }
  }

  // Workers are judged only by minutes that ended with jobs still waiting for them.
  claim every finding in result {
    if finding.evidence is some(evidence) { never_ran_dry(totals, evidence.slowest) }
  }

  // The usual rates come from calm minutes alone.
  spec truly_calm = calm_among(totals, result.map(finding => finding.pileup))
  claim every finding in result {
    if finding.evidence is some(evidence) { has_true_usual(totals, truly_calm, evidence) }
  }

  // 5. Stops, and when the workers are blamed.

  // With no hole, a stop is always reported, and names the workers unless the pileup began earlier.
  claim every finding in result {
    has_hole(totals, finding.pileup)
      or is_longest_stop(totals, finding.pileup.start(), finding.pileup.end(), finding.stop)
  }

  claim every finding in result {
    if finding.stop is not none { finding.cause is :earlier | :slowdown | :both }
  }

  // Workers aren't blamed if they matched their best calm minute whenever they didn't catch up.
  claim every finding in result {
    every pace: Count {
      if kept_pace(totals, finding.pileup, pace) and rates.never_faster(totals, truly_calm, pace) {
        finding.cause != :slowdown and finding.cause != :both
      }
    }
  }

  // 6. Bursts, and when the arrivals are blamed.

  claim every finding in result {
    if finding.evidence is some(evidence) { has_true_burst(totals, finding.pileup, evidence) }
  }

  // A burst always names the arrivals, wherever it is in the build-up and whatever else happened.
  claim every finding in result {
    if finding.evidence?.usual is some(usual)
        and has_burst(totals, finding.pileup, usual.arrivals) {
      finding.cause is :surge | :both
    }
  }

  // If the same number of jobs is queued every minute, no pileup is called a surge.
  claim if is_level(totals.minutes) {
    every finding in result { finding.cause != :surge and finding.cause != :both }
  }

  found = pileups.find(totals, limit)
  calm = calm_minutes(totals, found)
  found.map(pileup => finding_for(totals, calm, pileup))
}

fn finding_for(totals: Totals, calm: [Size], pileup: Pileup) -> Finding {
  proved require has_true_figures(totals, pileup) and has_jobs_waiting(totals, pileup.marks)
  proved require is_rising(calm) and every at in calm { at < totals.last_mark() }

  minutes_in_holes = totals.minutes[pileup.start()..pileup.end()].count(it => it.is_in_hole)
  stop = if minutes_in_holes == 0 { stop_in(totals, pileup) } else { none }
  if is_inherited(totals, pileup) {
    return Finding { pileup, cause: :earlier, minutes_in_holes, stop, evidence: none }
  }

  if minutes_in_holes > 0 {
    return Finding { pileup, cause: :unclear, minutes_in_holes, stop, evidence: none }
  }

  evidence = evidence_for(totals, calm, pileup)
  Finding { pileup, cause: weigh(evidence, stop), minutes_in_holes, stop, evidence }
}
