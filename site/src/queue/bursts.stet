// A burst is a short rush of arrivals, which an average over a long build-up could hide.
import ./pileups { Pileup }
import ./rates { Rate, jobs_queued }
import ./totals { Totals }

// Whether so many jobs in so many minutes are at least 1.5 times the usual rate, and those above it
// come to at least 10, and at least a fifth of the peak backlog.
spec fn is_rush(jobs: Int, minutes: Int, usual: Rate, peak_backlog: Int) -> Bool {
  jobs * usual.minutes * 2 >= usual.jobs * minutes * 3
    and (jobs - 10) * usual.minutes >= usual.jobs * minutes
    and (jobs * 5 - peak_backlog) * usual.minutes >= usual.jobs * minutes * 5
}

// Whether any 15 minutes running of the build-up were such a rush, or all of it if it's shorter.
pub spec fn has_burst(totals: Totals, pileup: Pileup, usual: Rate) -> Bool {
  if not (pileup.start() < pileup.peak <= totals.last_mark()) { return false }
  length = min(pileup.peak - pileup.start(), 15)
  any from in pileup.start()..=pileup.peak - length {
    jobs = jobs_queued(totals.minutes[from..from + length])
    is_rush(jobs, length, usual, totals.backlog(pileup.peak))
  }
}
