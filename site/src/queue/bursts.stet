// A burst is a short rush of arrivals, which an average over a long build-up could hide.
import ./pileups { Pileup }
import ./rates { Rate, in_same_time, is_level, is_rate, jobs_queued }
import ./totals { Totals }

const most_minutes = 15
const least_jobs = 10

pub data Burst { from: Size, arrivals: Rate }

// Whether so many jobs in so many minutes are at least 1.5 times the usual rate, and those above it
// come to at least 10, and at least a fifth of the peak backlog.
spec fn is_rush(jobs: Int, minutes: Int, usual: Rate, peak_backlog: Int) -> Bool {
  jobs * usual.minutes * 2 >= usual.jobs * minutes * 3
    and (jobs - 10) * usual.minutes >= usual.jobs * minutes
    and (jobs * 5 - peak_backlog) * usual.minutes >= usual.jobs * minutes * 5
}

// Whether any 15 minutes running of the build-up were such a rush, or all of it if it's shorter.
pub spec fn has_burst(totals: Totals, pileup: Pileup, usual: Rate) -> Bool {
  if not (pileup.start() < pileup.peak <= totals.last_mark()) { return false }
  length = min(pileup.peak - pileup.start(), 15)
  any from in pileup.start()..=pileup.peak - length {
    jobs = jobs_queued(totals.minutes[from..from + length])
    is_rush(jobs, length, usual, totals.backlog(pileup.peak))
  }
}

// Whether `found` has the 15 minutes running of the build-up with the most jobs queued, the
// earliest on a tie, or all of it if it's shorter.
pub spec fn is_busiest(totals: Totals, pileup: Pileup, found: Burst) -> Bool {
  opaque
  length = min(pileup.peak - pileup.start(), 15)
  pileup.start() <= found.from < found.from + length <= pileup.peak <= totals.last_mark()
    and is_rate(
      found.arrivals,
      jobs_queued(totals.minutes[found.from..found.from + length]),
      length,
    )
    and every from in pileup.start()..=pileup.peak - length {
      jobs = jobs_queued(totals.minutes[from..from + length])
      if from < found.from { jobs < found.arrivals.jobs } else { jobs <= found.arrivals.jobs }
    }
}

// Returns the build-up's busiest minutes, if they were a rush.
pub fn find(totals: Totals, pileup: Pileup, usual: Rate) -> Burst? {
  require pileup.start() < pileup.peak <= totals.last_mark()
  claim (result is not none) == has_burst(totals, pileup, usual)
  claim if result is some(found) { is_busiest(totals, pileup, found) }

  // Steady arrivals have no burst.
  claim if is_level(totals.minutes) and usual.hourly() == totals.minutes[0].queued * 60 {
    result is none
  }

  found = busiest(totals, pileup)
  (given, expected) = in_same_time(found.arrivals, usual)
  extra = given - expected
  is_enough = extra * 2 >= expected
    and extra >= i128(least_jobs) * usual.minutes
    and extra * 5 >= i128(totals.backlog(pileup.peak)) * usual.minutes

  // Ten more jobs in a quarter of an hour are enough to show in whole jobs an hour.
  prove if is_enough {
    found.arrivals.jobs - 10 >= 0
      and (found.arrivals.jobs - 10) * 60 >= usual.hourly() * found.arrivals.minutes
  }

  if is_enough { found } else { none }
}

fn busiest(totals: Totals, pileup: Pileup) -> Burst {
  require pileup.start() < pileup.peak <= totals.last_mark()
  claim is_busiest(totals, pileup, result)
  claim if is_level(totals.minutes) { result.arrivals.hourly() == totals.minutes[0].queued * 60 }

  start = pileup.start()
  length = min(pileup.peak - start, most_minutes)
  var best = Burst {
    from: start,
    arrivals: rates.arrivals_in(totals.minutes[start..start + length]),
  }

  for from in start + 1..=pileup.peak - length {
    arrivals = rates.arrivals_in(totals.minutes[from..from + length])
    if arrivals.jobs > best.arrivals.jobs { best = Burst { from, arrivals } }
  }

  best
}
