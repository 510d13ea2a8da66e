// Where the person is looking.
import ../drawing/viewport { Viewport }
import ../queue/pileups { Pileup }
import ../queue/waits { wait_at }
import ./source

pub var viewport = opening_view()

// The caliper's mark, which is always inside the viewport.
pub var mark = opening_mark()

tested claim @viewport.from <= @mark <= @viewport.to
tested claim @viewport.last_mark == source.totals.last_mark()

pub live backlog = source.totals.backlog(@mark)
pub live wait = wait_at(source.totals, @mark)

// The pileup that the caliper is in, and those on either side.
pub live finding_index = source.findings.find_where(it => it.pileup.marks.has(@mark))
pub live previous_pileup = source.findings.last_where(it => it.pileup.marks.to <= @mark)?.pileup
pub live next_pileup = source.findings.first_where(it => it.pileup.marks.from > @mark)?.pileup

pub fn reset() {
  @viewport = opening_view()
  @mark = opening_mark()
}

pub fn move_caliper(to: Int) {
  @mark = to.clamp(0, @viewport.last_mark)
  @viewport = @viewport.reaching(@mark)
}

pub fn show(next: Viewport) {
  @viewport = next
  @mark = next.nearest(@mark)
}

pub fn show_all() { show(Viewport.whole(@viewport.last_mark)) }

pub fn show_pileup(pileup: Pileup) {
  @viewport = view_of(pileup)
  @mark = pileup.worst
}

pub fn pan(minutes: Int) { show(@viewport.moved(minutes)) }

pub fn zoom(scale: F64, anchor: Size) { show(@viewport.zoomed(scale, anchor)) }

// Counts open at their worst pileup, since that's most likely what the person came to see.
fn worst_pileup() -> Pileup? {
  source.findings.max_by(finding => finding.pileup.longest_wait.seconds())?.pileup
}

fn opening_view() -> Viewport {
  worst_pileup().map(pileup => view_of(pileup)) else Viewport.whole(source.totals.last_mark())
}

fn opening_mark() -> Size { worst_pileup()?.worst else (source.totals.last_mark() / 2) }

fn view_of(pileup: Pileup) -> Viewport {
  Viewport.around(pileup.start(), pileup.end(), source.totals.last_mark())
}
