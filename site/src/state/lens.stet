// Where the person is looking.
import ../drawing/viewport { Viewport }
import ../queue/pileups { Pileup }
import ./source

pub var viewport = opening_view()

pub fn reset() { @viewport = opening_view() }

// Counts open at their worst pileup, since that's most likely what the person came to see.
fn worst_pileup() -> Pileup? {
  source.findings.max_by(finding => finding.pileup.longest_wait.seconds())?.pileup
}

fn opening_view() -> Viewport {
  worst_pileup().map(pileup => view_of(pileup)) else Viewport.whole(source.totals.last_mark())
}

fn view_of(pileup: Pileup) -> Viewport {
  Viewport.around(pileup.start(), pileup.end(), source.totals.last_mark())
}
