// Says why each pileup happened.
import ./bursts { Burst, has_burst, is_busiest }
import ./pileups {
  Limit, Pileup, comes_before, has_jobs_waiting, has_true_figures, is_whole_pileup,
  outlasts_its_waits,
}
import ./rates {
  Rate, Usual, in_same_time, is_level, is_rate, is_rising, is_slowest, is_usual_for, jobs_finished,
  jobs_queued,
}
import ./spans { Span }
import ./stops { is_longest_stop }
import ./totals { Count, Minute, Totals }
import ./waits { wait_at }

// A smaller change than this isn't a cause.
const least_percent = 5
const least_jobs = 10

pub type Cause = surge | slowdown | both | unclear

// A pileup's rates, and the usual ones that they're judged by.
pub data Evidence {
  // The jobs queued, from the pileup's start to its peak.
  arrivals: Rate,
  build_up: Span,
  // The jobs finished, in its slowest stretch.
  work: Rate,
  slowest: Span,
  // This is none if it was never calm.
  usual: Usual?,
  // The build-up's busiest minutes, if they're enough to name the arrivals.
  burst: Burst?,
}

pub data Finding {
  pileup: Pileup,
  // Whether it had already built up when the counts began.
  began_earlier: Bool,
  minutes_in_holes: Int,
  // The minutes of its longest stop. None is given if it has a hole.
  stop: Span?,
  // This is none if it began earlier, or has a hole.
  evidence: Evidence?,
}

// This is none if the pileup began earlier.
pub fn Finding.cause(self) -> Cause? {
  claim (result is none) == @began_earlier
  claim if result is some(cause) {
    cause == if @evidence is some(given) { given.cause(@stop is not none) } else { :unclear }
  }

  // A small change is never blamed, though workers who stopped are.
  claim if result is some(:surge | :both) {
    @evidence is some(given)
      and given.usual is some(usual)
      and (rose_enough(given.arrivals, usual.arrivals) or given.burst is not none)
  }

  claim if result is some(:slowdown | :both) and @stop is none {
    @evidence is some(given)
      and (given.work.jobs == 0
        or (given.usual is some(usual) and fell_enough(given.work, usual.work)))
  }

  if @began_earlier { return none }
  evidence = @evidence else return :unclear
  evidence.cause(@stop is not none)
}

// Returns the burst, if nothing else names the arrivals.
pub fn Evidence.deciding_burst(self) -> Burst? {
  claim every has_stop: Bool {
    is_named_anyway = Evidence { ..self, burst: none }.cause(has_stop) is :surge | :both
    result == if is_named_anyway { none } else { @burst }
  }

  if Evidence { ..self, burst: none }.cause(false) is :surge | :both { none } else { @burst }
}

fn Evidence.cause(self, has_stop: Bool) -> Cause {
  // Workers are blamed only if they stopped, or finished fewer jobs than usual.
  claim if result is :slowdown | :both {
    has_stop or @work.jobs == 0 or (@usual is some(usual) and @work.hourly() < usual.work.hourly())
  }

  // Workers that did nothing while jobs waited are never let off, however quiet it usually is.
  claim if has_stop or @work.jobs == 0 { result is :slowdown | :both }

  // If it was never calm, nothing else is named. Otherwise all that `compare` claims holds here
  // too.
  claim if @usual is none { result is :slowdown | :unclear }
  claim if @usual is some(usual) {
    result == compare(@arrivals, @work, usual, @burst is not none, has_stop or @work.jobs == 0)
  }

  has_stopped = has_stop or @work.jobs == 0
  match @usual {
    some(usual) => compare(@arrivals, @work, usual, @burst is not none, has_stopped)
    none => if has_stopped { :slowdown } else { :unclear }
  }
}

// Whether the arrivals were at least 5% above usual, and 10 jobs more than that rate would bring.
pub spec fn rose_enough(arrivals: Rate, usual: Rate) -> Bool {
  arrivals.jobs * usual.minutes * 100 >= usual.jobs * arrivals.minutes * 105
    and (arrivals.jobs - 10) * usual.minutes >= usual.jobs * arrivals.minutes
}

// Whether the work was at least 5% below usual.
pub spec fn fell_enough(work: Rate, usual: Rate) -> Bool {
  work.jobs * usual.minutes * 100 <= usual.jobs * work.minutes * 95
}

// A side is blamed if its change isn't small, and it's either off by a factor of 1.5 or makes up a
// third of the two sides' gap. A burst or a stop is blamed whatever the averages are.
fn compare(arrivals: Rate, work: Rate, usual: Usual, had_burst: Bool, has_stopped: Bool) -> Cause {
  spec rise = max(arrivals.hourly() - usual.arrivals.hourly(), 0)
  spec fall = max(usual.work.hourly() - work.hourly(), 0)
  spec rose = rise > 0 and rose_enough(arrivals, usual.arrivals)
  spec fell = fall > 0 and fell_enough(work, usual.work)

  // Traffic isn't blamed unless it rose, and workers that kept their pace aren't blamed for a
  // surge.
  claim if not rose and not had_burst { result is :slowdown | :unclear }
  claim if not fell and not has_stopped { result is :surge | :unclear }
  claim if rose and fall == 0 and not has_stopped { result == :surge }

  // The cause is never left open if both sides changed enough.
  claim if rose and fell { result != :unclear }

  // However large one cause is, it never hides the other.
  spec is_steep_rise = arrivals.hourly() * 2 >= usual.arrivals.hourly() * 3
  spec is_steep_fall = work.hourly() * 3 <= usual.work.hourly() * 2
  claim if had_burst or (rose and is_steep_rise) { result is :surge | :both }
  claim if has_stopped or (fell and is_steep_fall) { result is :slowdown | :both }

  // A milder cause is named exactly when it makes up a third of the two changes.
  claim if rose and not is_steep_rise and not had_burst {
    (result is :surge | :both) == (rise * 3 >= rise + fall)
  }

  claim if fell and not is_steep_fall and not has_stopped {
    (result is :slowdown | :both) == (fall * 3 >= rise + fall)
  }

  extra = arrivals.hourly() - usual.arrivals.hourly()
  lost = usual.work.hourly() - work.hourly()
  is_surge = extra > 0
    and is_well_above(arrivals, usual.arrivals)
    and (extra * 2 >= usual.arrivals.hourly() or extra * 2 >= lost)
  is_slow = lost > 0
    and is_well_below(work, usual.work)
    and (lost * 3 >= usual.work.hourly() or lost * 2 >= extra)
  match (had_burst or is_surge, has_stopped or is_slow) {
    (true, true) => :both
    (true, false) => :surge
    (false, true) => :slowdown
    (false, false) => :unclear
  }
}

// These two don't use whole jobs an hour, which can double a quiet server's change.
fn is_well_above(rate: Rate, usual: Rate) -> Bool {
  (given, expected) = in_same_time(rate, usual)
  given - expected >= i128(least_jobs) * usual.minutes
    and (given - expected) * 100 >= expected * least_percent
}

fn is_well_below(rate: Rate, usual: Rate) -> Bool {
  (given, expected) = in_same_time(rate, usual)
  (expected - given) * 100 >= expected * least_percent
}

// Whether the pileup was there from the start, and grew by no more than a tenth.
pub spec fn began_earlier(totals: Totals, pileup: Pileup) -> Bool {
  pileup.marks.from == 0
    and pileup.peak <= totals.last_mark()
    and (totals.backlog(pileup.peak) - totals.starting_backlog) * 10 <= totals.starting_backlog
}

// Whether the evidence has the arrivals up to the pileup's peak, and the work in its slowest
// stretch. That's as long as the build-up, but from 5 to 15 minutes if they fit. It leaves out the
// pileup's last minute, unless the counts ended with a job that had waited right through it.
pub spec fn has_true_rates(totals: Totals, pileup: Pileup, evidence: Evidence) -> Bool {
  opaque
  if not (pileup.start() < pileup.peak <= pileup.end() <= totals.last_mark()) { return false }
  is_still_busy = pileup.is_open and wait_at(totals, pileup.end() - 1) is :at_least(_)
  busy_until = if is_still_busy { pileup.end() } else { pileup.end() - 1 }
  if busy_until <= pileup.start() or evidence.slowest.to > totals.last_mark() { return false }
  busy = Span { from: pileup.start(), to: busy_until }
  build_up = totals.minutes[pileup.start()..pileup.peak]
  slowest = totals.minutes[evidence.slowest.from..evidence.slowest.to]
  evidence.build_up == Span { from: pileup.start(), to: pileup.peak }
    and is_rate(evidence.arrivals, jobs_queued(build_up), build_up.size)
    and is_rate(evidence.work, jobs_finished(slowest), slowest.size)
    and is_slowest(totals.minutes, busy, evidence.slowest)
    and slowest.size == min(min(max(build_up.size, 5), 15), busy.to - busy.from)
}

pub spec fn never_ran_dry(totals: Totals, minutes: Span) -> Bool {
  opaque
  minutes.to <= totals.last_mark()
    and every at in minutes.from..minutes.to { totals.backlog(at + 1) > 0 }
}

// Whether all the jobs that began this minute in the queue left it, and under `pace` new ones
// stayed.
spec fn caught_up(totals: Totals, at: Size, pace: Count) -> Bool {
  require at < totals.last_mark()

  totals.departed[at + 1] >= totals.arrived[at] and totals.backlog(at + 1) < pace
}

// Whether, in each minute of the pileup, the workers either finished `pace` jobs or caught up.
pub spec fn kept_pace(totals: Totals, pileup: Pileup, pace: Count) -> Bool {
  opaque
  pace > 0 and every at in pileup.start()..min(pileup.end(), totals.last_mark()) {
    caught_up(totals, at, pace) or totals.minutes[at].finished >= pace
  }
}

pub spec fn has_hole(totals: Totals, pileup: Pileup) -> Bool {
  any at in pileup.start()..min(pileup.end(), totals.last_mark()) { totals.minutes[at].is_in_hole }
}

spec fn waits_through_hole(totals: Totals, mark: Size) -> Bool {
  any at in mark..totals.last_mark() {
    totals.minutes[at].is_in_hole and (at - mark) * 60 < wait_at(totals, mark).seconds()
  }
}

// A minute is calm if it's in no pileup or hole, and doesn't end with a negative backlog.
spec fn is_calm(totals: Totals, found: [Pileup], at: Size) -> Bool {
  at < totals.last_mark()
    and not totals.minutes[at].is_in_hole
    and totals.backlog(at + 1) >= 0
    and every pileup in found { at < pileup.start() or at >= pileup.end() }
}

spec fn indexes_of(minutes: [Minute]) -> [Size] {
  claim result.size == minutes.size and every at, index in result { index == at }

  List.filled_by(minutes.size, at => at)
}

pub spec fn calm_among(totals: Totals, found: [Pileup]) -> [Size] {
  opaque
  indexes_of(totals.minutes).filter(at => is_calm(totals, found, at))
}

// So no minute of a hole goes into a usual rate.
pub proof fn holes_are_never_calm(totals: Totals, found: [Pileup]) {
  claim every at in calm_among(totals, found) {
    at < totals.last_mark() and not totals.minutes[at].is_in_hole
  }
}

// Whether the evidence has the usual rates for its build-up, which it lacks only if nothing's calm.
pub spec fn has_true_usual(totals: Totals, calm: [Size], evidence: Evidence) -> Bool {
  usual = evidence.usual else return calm.is_empty()
  is_usual_for(totals, calm, evidence.build_up, usual)
}

// Whether the evidence has a burst exactly when the build-up did, and gives its busiest minutes.
pub spec fn has_true_burst(totals: Totals, pileup: Pileup, evidence: Evidence) -> Bool {
  usual = evidence.usual else return evidence.burst is none
  (evidence.burst is not none) == has_burst(totals, pileup, usual.arrivals)
    and if evidence.burst is some(burst) { is_busiest(totals, pileup, burst) }
}

// Returns the list that the page shows.
pub fn explain(totals: Totals, limit: Limit) -> List<Finding> {
  // Every wait that reaches the limit is in a pileup, and every pileup has such a wait.
  claim every mark in 0..=totals.last_mark() {
    if wait_at(totals, mark).seconds() >= limit * 60 { result.any(it => it.pileup.marks.has(mark)) }
  }

  claim every finding in result { finding.pileup.longest_wait.seconds() >= limit * 60 }
  claim every finding in result { has_true_figures(totals, finding.pileup) }
  claim every finding in result { is_whole_pileup(totals, finding.pileup.marks, limit) }
  claim every later in 0..result.size {
    every earlier in 0..later { comes_before(result[earlier].pileup, result[later].pileup) }
  }

  // A pileup never ends while a job that it held up is still waiting.
  claim every finding in result { outlasts_its_waits(totals, finding.pileup, limit) }

  // So a wait that reaches the limit, and runs through a hole, is never blamed on anyone.
  claim every finding in result {
    every mark in finding.pileup.marks.from..finding.pileup.marks.to {
      if wait_at(totals, mark).seconds() >= limit * 60 and waits_through_hole(totals, mark) {
        finding.minutes_in_holes > 0 and finding.cause() is none | some(:unclear)
      }
    }
  }

  // "Began earlier" comes before any other label.
  claim every finding in result {
    (finding.cause() is none) == began_earlier(totals, finding.pileup)
  }

  // Only a pileup that began earlier, or has a hole, goes without evidence.
  claim every finding in result {
    (finding.evidence is none)
      == (began_earlier(totals, finding.pileup) or has_hole(totals, finding.pileup))
  }

  // Nobody is blamed for a pileup that has a hole, and its holes are counted.
  claim every finding in result {
    if has_hole(totals, finding.pileup) {
      finding.stop is none and finding.cause() is none | some(:unclear)
    }
  }

  claim every finding in result {
    finding.minutes_in_holes
      == totals.minutes[finding.pileup.start()..finding.pileup.end()].count(it => it.is_in_hole)
  }

  claim every finding in result {
    if finding.evidence is some(evidence) { has_true_rates(totals, finding.pileup, evidence) }
  }

  claim every finding in result {
    if finding.evidence is some(evidence) { has_true_burst(totals, finding.pileup, evidence) }
  }

  // Workers are judged only by minutes that ended with jobs still waiting for them.
  claim every finding in result {
    if finding.evidence is some(evidence) { never_ran_dry(totals, evidence.slowest) }
  }

  // The usual rates come from calm minutes alone.
  spec truly_calm = calm_among(totals, result.map(finding => finding.pileup))
  claim every finding in result {
    if finding.evidence is some(evidence) { has_true_usual(totals, truly_calm, evidence) }
  }

  // Workers aren't blamed if they matched their best calm minute whenever they didn't catch up.
  claim every finding in result {
    every pace: Count {
      if kept_pace(totals, finding.pileup, pace) and rates.never_faster(totals, truly_calm, pace) {
        finding.cause() != :slowdown and finding.cause() != :both
      }
    }
  }

  // With no hole, a stop is always reported, and names the workers unless the pileup began earlier.
  claim every finding in result {
    has_hole(totals, finding.pileup)
      or is_longest_stop(totals, finding.pileup.start(), finding.pileup.end(), finding.stop)
  }

  claim every finding in result {
    if finding.stop is not none { finding.cause() is none | some(:slowdown | :both) }
  }

  // A burst always names the arrivals, wherever it is in the build-up and whatever else happened.
  claim every finding in result {
    if finding.evidence?.usual is some(usual)
        and has_burst(totals, finding.pileup, usual.arrivals) {
      finding.cause() is some(:surge | :both)
    }
  }

  // If the same number of jobs is queued every minute, no pileup is called a surge.
  claim if is_level(totals.minutes) {
    every finding in result { finding.cause() != :surge and finding.cause() != :both }
  }

  found = pileups.find(totals, limit)
  calm = calm_minutes(totals, found)
  found.map(pileup => {
    minutes_in_holes = totals.minutes[pileup.start()..pileup.end()].count(it => it.is_in_hole)
    is_complete = minutes_in_holes == 0
    Finding {
      pileup,
      began_earlier: is_inherited(totals, pileup),
      minutes_in_holes,
      stop: if is_complete { stop_in(totals, pileup) } else { none },
      evidence: if is_complete { evidence_for(totals, calm, pileup) } else { none },
    }
  })
}

fn calm_minutes(totals: Totals, found: [Pileup]) -> List<Size> {
  claim result == calm_among(totals, found)
  claim is_rising(result) and every at in result { at < totals.last_mark() }

  var is_troubled = List.filled_by(
    totals.minutes.size,
    at => totals.minutes[at].is_in_hole or totals.backlog(at + 1) < 0,
  )
  for pileup in found {
    for at in pileup.start()..pileup.end() { is_troubled[at] = true }
  }

  prove every at, troubled in is_troubled { troubled != is_calm(totals, found, at) }
  var calm = List<Size>()
  for at, troubled in is_troubled {
    if not troubled { calm.push(at) }
  }

  calm
}

fn stop_in(totals: Totals, pileup: Pileup) -> Span? {
  proved require has_true_figures(totals, pileup) and has_jobs_waiting(totals, pileup.marks)
  claim is_longest_stop(totals, pileup.start(), pileup.end(), result)
  claim every pace: Count {
    if kept_pace(totals, pileup, pace) { result is none }
  }

  stop = try stops.longest(totals, pileup.start(), pileup.end())

  // Workers can't catch up twice running in a pileup, so one of these minutes fell short.
  prove totals.minutes[stop.from + 1].finished == 0 and totals.minutes[stop.from + 2].finished == 0
  prove every pace: Count {
    not caught_up(totals, stop.from + 1, pace) or not caught_up(totals, stop.from + 2, pace)
  }

  stop
}

fn evidence_for(totals: Totals, calm: [Size], pileup: Pileup) -> Evidence? {
  proved require has_true_figures(totals, pileup) and has_jobs_waiting(totals, pileup.marks)
  proved require is_rising(calm) and every at in calm { at < totals.last_mark() }
  claim (result is none) == began_earlier(totals, pileup)
  claim if result is some(evidence) { has_true_usual(totals, calm, evidence) }
  claim if result is some(evidence) { has_true_rates(totals, pileup, evidence) }
  claim if result is some(evidence) { has_true_burst(totals, pileup, evidence) }
  claim if result is some(evidence) { never_ran_dry(totals, evidence.slowest) }
  claim every pace: Count {
    if kept_pace(totals, pileup, pace) and result is some(evidence) {
      evidence.work.hourly() >= pace * 60 > 0
    }
  }

  claim every pace: Count {
    if rates.never_faster(totals, calm, pace)
        and result is some(evidence)
        and evidence.usual is some(usual) {
      usual.work.hourly() <= pace * 60
    }
  }

  claim if is_level(totals.minutes) and result is some(evidence) and evidence.usual is some(usual) {
    evidence.arrivals.hourly() == usual.arrivals.hourly() and evidence.burst is none
  }

  if is_inherited(totals, pileup) { return none }
  build_up = Span { from: pileup.start(), to: pileup.peak }

  // An average would let an hour of running flat out hide a stall.
  busy = busy_minutes(totals, pileup)
  slowest = rates.slowest(totals, busy, min(build_up.length().clamp(5, 15), busy.length()))
  usual = rates.usual(totals, calm, build_up)
  Evidence {
    arrivals: rates.arrivals_in(totals.minutes[build_up.from..build_up.to]),
    build_up,
    work: rates.work_in(totals.minutes[slowest.from..slowest.to]),
    slowest,
    usual,
    burst: if usual is some(known) { bursts.find(totals, pileup, known.arrivals) } else { none },
  }
}

// Workers can run out of jobs in a pileup's last minute, even if one that has just come keeps it
// open. Any slow stretch before that is real.
fn busy_minutes(totals: Totals, pileup: Pileup) -> Span {
  proved require has_true_figures(totals, pileup) and has_jobs_waiting(totals, pileup.marks)
  claim every pace: Count {
    if kept_pace(totals, pileup, pace) {
      every at in result.from..result.to { totals.minutes[at].finished >= pace }
    }
  }

  last = pileup.end() - 1
  is_still_busy = pileup.is_open and wait_at(totals, last) is :at_least(_)
  Span { from: pileup.start(), to: if is_still_busy { last + 1 } else { last } }
}

// Whether the pileup was there at the first mark, and never grew by more than a tenth.
fn is_inherited(totals: Totals, pileup: Pileup) -> Bool {
  pileup.marks.has(0) and totals.backlog(pileup.peak) * 10 <= totals.starting_backlog * 11
}
