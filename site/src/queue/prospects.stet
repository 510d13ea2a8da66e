// Decides how far the counts can be trusted to say what comes next for a pileup.
import ./findings { Finding }
import ./forecast { Trend }
import ./totals { Totals }

pub type Prospect =
  // Its figures can't be trusted, for one of these two reasons.
  | inconsistent
  | has_hole
  // It ended before the counts did.
  | over
  // The counts end in it, either in a stop or with the workers running.
  | stopped
  | running(Trend)

pub fn prospect_of(totals: Totals, finding: Finding, is_consistent: Bool) -> Prospect {
  if not is_consistent { return :inconsistent }
  if finding.has_hole() { return :has_hole }
  if not finding.pileup.is_open { return :over }
  :running(forecast.trend(totals, finding.pileup) else return :stopped)
}
