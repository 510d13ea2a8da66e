// Finds the stretches in which the queue fell badly behind.
import ./spans { Span }
import ./totals { Totals }
import ./waits { Wait, wait_at }

// How long a wait has to be, in minutes, to make a pileup.
pub type Patience = Int where 5 <= it <= 60

pub data Pileup {
  // The marks at which the queue was behind.
  marks: Span,
  // The mark with the largest backlog.
  peak: Size,
  // The mark with the longest wait.
  worst: Size,
  longest_wait: Wait,
  // Whether it was still going when the counts ended.
  is_open: Bool,
}

// A pileup is timed from the last calm mark before it, so that it includes the minute that began
// it.
pub fn Pileup.start(self) -> Size { max(@marks.from - 1, 0) }

pub fn Pileup.end(self) -> Size {
  if @is_open { @marks.to - 1 } else { @marks.to }
}

// A job that was held up a minute ago is still in the queue, so the queue is still behind.
fn is_behind(totals: Totals, mark: Size, patience: Patience) -> Bool {
  is_held_up(totals, mark, patience) or (mark > 0 and is_held_up(totals, mark - 1, patience))
}

// A job counts as held up at a fifth of the wait that makes a pileup. Otherwise a wait that hovered
// around the limit would be cut into many pileups.
fn is_held_up(totals: Totals, mark: Size, patience: Patience) -> Bool {
  require mark <= totals.last_mark()

  match wait_at(totals, mark) {
    :about(seconds) => seconds * 5 > patience * 60
    :at_least(_) => true
    :unknown => false
  }
}

pub fn find(totals: Totals, patience: Patience) -> List<Pileup> {
  // No long wait is left out, and no pileup is reported without one.
  claim every mark in 0..=totals.last_mark() {
    if wait_at(totals, mark).seconds() >= patience * 60 { result.any(it => it.marks.has(mark)) }
  }

  claim every pileup in result { pileup.longest_wait.seconds() >= patience * 60 }

  // A pileup that has a job still waiting is never given a final figure for its longest wait.
  claim every pileup in result {
    every mark in 0..=totals.last_mark() {
      if pileup.marks.has(mark) and wait_at(totals, mark) is :at_least(_) {
        pileup.longest_wait is :at_least(_)
      }
    }
  }

  behind = List.filled_by(totals.last_mark() + 1, mark => is_behind(totals, mark, patience))
  candidates = spans.runs(behind).map(marks => measure(totals, marks))
  candidates.filter(pileup => pileup.longest_wait.seconds() >= patience * 60)
}

fn measure(totals: Totals, marks: Span) -> Pileup {
  require marks.to <= totals.last_mark() + 1
  claim result.marks == marks and marks.has(result.peak) and marks.has(result.worst)
  claim result.longest_wait.seconds() == wait_at(totals, result.worst).seconds()
  claim every mark in marks.from..marks.to {
    totals.backlog(mark) <= totals.backlog(result.peak)
      and wait_at(totals, mark).seconds() <= result.longest_wait.seconds()
  }

  // Any job that's still waiting may yet turn out to have waited longest.
  claim every mark in marks.from..marks.to {
    if wait_at(totals, mark) is :at_least(_) { result.longest_wait is :at_least(_) }
  }

  var peak = marks.from, worst = marks.from
  var longest = wait_at(totals, worst).seconds()
  var is_minimum = false
  for mark in marks.from..marks.to {
    wait = wait_at(totals, mark)
    if totals.backlog(mark) > totals.backlog(peak) { peak = mark }
    if wait.seconds() > longest { (worst, longest) = (mark, wait.seconds()) }
    if wait is :at_least(_) { is_minimum = true }
  }

  longest_wait: Wait = if is_minimum { :at_least(longest) } else { :about(longest) }
  Pileup { marks, peak, worst, longest_wait, is_open: marks.has(totals.last_mark()) }
}
