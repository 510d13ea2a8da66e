// Gathers what the counts show of a pileup: its rates, its burst and its stop. It blames nobody.
import ./bursts { Burst, has_burst, is_busiest }
import ./pileups { Pileup, has_jobs_waiting, has_true_figures }
import ./rates {
  Rate, Usual, is_level, is_rate, is_rising, is_slowest, is_usual_for, jobs_finished, jobs_queued,
}
import ./spans { Span }
import ./stops { is_longest_stop }
import ./totals { Count, Totals }
import ./waits { wait_at }

// A pileup's rates, and the usual ones that they're judged by.
pub data Evidence {
  // The jobs queued, from the pileup's start to its peak.
  arrivals: Rate,
  build_up: Span,
  // The jobs finished, in its slowest stretch.
  work: Rate,
  slowest: Span,
  // This is none if it was never calm.
  usual: Usual?,
  // The build-up's busiest minutes, if they're enough to name the arrivals.
  burst: Burst?,
}

// Whether the evidence has the arrivals up to the pileup's peak, and the work in its slowest
// stretch. That's as long as the build-up, but from 5 to 15 minutes if they fit. It leaves out the
// pileup's last minute, unless the counts ended with a job that had waited right through it.
pub spec fn has_true_rates(totals: Totals, pileup: Pileup, evidence: Evidence) -> Bool {
  opaque
  if not (pileup.start() < pileup.peak <= pileup.end() <= totals.last_mark()) { return false }
  is_still_busy = pileup.is_open and wait_at(totals, pileup.end() - 1) is :at_least(_)
  busy_until = if is_still_busy { pileup.end() } else { pileup.end() - 1 }
  if busy_until <= pileup.start() or evidence.slowest.to > totals.last_mark() { return false }
  busy = Span { from: pileup.start(), to: busy_until }
  build_up = totals.minutes[pileup.start()..pileup.peak]
  slowest = totals.minutes[evidence.slowest.from..evidence.slowest.to]
  evidence.build_up == Span { from: pileup.start(), to: pileup.peak }
    and is_rate(evidence.arrivals, jobs_queued(build_up), build_up.size)
    and is_rate(evidence.work, jobs_finished(slowest), slowest.size)
    and is_slowest(totals.minutes, busy, evidence.slowest)
    and slowest.size == min(min(max(build_up.size, 5), 15), busy.to - busy.from)
}

// Whether the evidence has the usual rates for its build-up, which it lacks only if nothing's calm.
pub spec fn has_true_usual(totals: Totals, calm: [Size], evidence: Evidence) -> Bool {
  usual = evidence.usual else return calm.is_empty()
  is_usual_for(totals, calm, evidence.build_up, usual)
}

// Whether the evidence has a burst exactly when the build-up did, and gives its busiest minutes.
pub spec fn has_true_burst(totals: Totals, pileup: Pileup, evidence: Evidence) -> Bool {
  usual = evidence.usual else return evidence.burst is none
  (evidence.burst is not none) == has_burst(totals, pileup, usual.arrivals)
    and if evidence.burst is some(burst) { is_busiest(totals, pileup, burst) }
}

pub spec fn never_ran_dry(totals: Totals, minutes: Span) -> Bool {
  opaque
  minutes.to <= totals.last_mark()
    and every at in minutes.from..minutes.to { totals.backlog(at + 1) > 0 }
}

// Whether all the jobs that began this minute in the queue left it, and under `pace` new ones
// stayed.
spec fn caught_up(totals: Totals, at: Size, pace: Count) -> Bool {
  require at < totals.last_mark()

  totals.departed[at + 1] >= totals.arrived[at] and totals.backlog(at + 1) < pace
}

// Whether, in each minute of the pileup, the workers either finished `pace` jobs or caught up.
pub spec fn kept_pace(totals: Totals, pileup: Pileup, pace: Count) -> Bool {
  opaque
  pace > 0 and every at in pileup.start()..min(pileup.end(), totals.last_mark()) {
    caught_up(totals, at, pace) or totals.minutes[at].finished >= pace
  }
}

pub fn evidence_for(totals: Totals, calm: [Size], pileup: Pileup) -> Evidence {
  proved require has_true_figures(totals, pileup) and has_jobs_waiting(totals, pileup.marks)
  proved require is_rising(calm) and every at in calm { at < totals.last_mark() }
  proved require pileup.start() < pileup.peak
  claim has_true_usual(totals, calm, result)
  claim has_true_rates(totals, pileup, result)
  claim has_true_burst(totals, pileup, result)
  claim never_ran_dry(totals, result.slowest)
  claim every pace: Count {
    if kept_pace(totals, pileup, pace) { result.work.hourly() >= pace * 60 > 0 }
  }

  claim every pace: Count {
    if rates.never_faster(totals, calm, pace) and result.usual is some(usual) {
      usual.work.hourly() <= pace * 60
    }
  }

  claim if is_level(totals.minutes) and result.usual is some(usual) {
    result.arrivals.hourly() == usual.arrivals.hourly() and result.burst is none
  }

  build_up = Span { from: pileup.start(), to: pileup.peak }

  // An average would let an hour of running flat out hide a stall.
  busy = busy_minutes(totals, pileup)
  slowest = rates.slowest(totals, busy, min(build_up.length().clamp(5, 15), busy.length()))
  usual = rates.usual(totals, calm, build_up)
  Evidence {
    arrivals: rates.arrivals_in(totals.minutes[build_up.from..build_up.to]),
    build_up,
    work: rates.work_in(totals.minutes[slowest.from..slowest.to]),
    slowest,
    usual,
    burst: if usual is some(known) { bursts.find(totals, pileup, known.arrivals) } else { none },
  }
}

// Workers can run out of jobs in a pileup's last minute, even if one that has just come keeps it
// open. Any slow stretch before that is real.
fn busy_minutes(totals: Totals, pileup: Pileup) -> Span {
  proved require has_true_figures(totals, pileup) and has_jobs_waiting(totals, pileup.marks)
  claim every pace: Count {
    if kept_pace(totals, pileup, pace) {
      every at in result.from..result.to { totals.minutes[at].finished >= pace }
    }
  }

  last = pileup.end() - 1
  is_still_busy = pileup.is_open and wait_at(totals, last) is :at_least(_)
  Span { from: pileup.start(), to: if is_still_busy { last + 1 } else { last } }
}

pub fn stop_in(totals: Totals, pileup: Pileup) -> Span? {
  proved require has_true_figures(totals, pileup) and has_jobs_waiting(totals, pileup.marks)
  claim is_longest_stop(totals, pileup.start(), pileup.end(), result)
  claim every pace: Count {
    if kept_pace(totals, pileup, pace) { result is none }
  }

  stop = try stops.longest(totals, pileup.start(), pileup.end())

  // Workers can't catch up twice running in a pileup, so one of these minutes fell short.
  prove totals.minutes[stop.from + 1].finished == 0 and totals.minutes[stop.from + 2].finished == 0
  prove every pace: Count {
    not caught_up(totals, stop.from + 1, pace) or not caught_up(totals, stop.from + 2, pace)
  }

  stop
}
