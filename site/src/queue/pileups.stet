// Finds the stretches in which the queue fell badly behind.
import ./spans { Span }
import ./totals { Totals }
import ./waits { Wait, wait_at }

// The minutes under “Count waits of at least”. A wait that reaches it is late, and makes a pileup.
pub type Limit = Int where 5 <= it <= 60

pub data Pileup {
  // The marks at which the queue was behind.
  marks: Span,
  // The mark with the largest backlog.
  peak: Size,
  // The mark with the longest wait.
  worst: Size,
  longest_wait: Wait,
  // Whether it was still going when the counts ended.
  is_open: Bool,
}

// A pileup is timed from the mark before its first, so that it includes the minute that began it.
pub fn Pileup.start(self) -> Size {
  claim result == if @marks.from == 0 { 0 } else { @marks.from - 1 }

  max(@marks.from - 1, 0)
}

pub fn Pileup.end(self) -> Size {
  if @is_open { @marks.to - 1 } else { @marks.to }
}

// Returns whether the queue was behind at each mark.
fn marks_behind(totals: Totals, limit: Limit) -> List<Bool> {
  claim result.size == totals.last_mark() + 1
  claim every mark, flag in result { flag == is_behind(totals, mark, limit) }

  var flags = List<Bool>()

  // Jobs leave oldest first, so the latest to be held up is the last of them to leave.
  var place = 0
  for mark in 0..=totals.last_mark() {
    invariant place == 0 or any came in 0..mark {
      is_held_up(totals, came, limit) and totals.arrived[came] == place
    }

    invariant every came in 0..mark {
      if is_held_up(totals, came, limit) { totals.arrived[came] <= place }
    }

    if holds_up(wait_at(totals, mark), limit) { place = totals.arrived[mark] }
    flags.push(totals.departed[mark] < place)
  }

  flags
}

// A job is held up by a wait of over a fifth of the limit, long before it's late. Otherwise a wait
// that hovered around the limit would be cut into many pileups.
fn holds_up(wait: Wait, limit: Limit) -> Bool {
  match wait {
    :about(seconds) => seconds * 5 > limit * 60
    :at_least(_) => true
    :unknown => false
  }
}

// Whether the job at `mark` waited over a fifth of the limit, or was still waiting at the end.
spec fn is_held_up(totals: Totals, mark: Int, limit: Limit) -> Bool {
  if mark < 0 or mark > totals.last_mark() { return false }
  wait = wait_at(totals, mark)
  wait is :at_least(_) or wait.seconds() > limit * 12
}

// Whether a job that was held up, at this mark or an earlier one, is still in the queue.
spec fn is_behind(totals: Totals, mark: Int, limit: Limit) -> Bool {
  0 <= mark <= totals.last_mark() and any came in 0..=mark {
    is_held_up(totals, came, limit) and totals.departed[mark] < totals.arrived[came]
  }
}

// With a limit of 5, that's just when a job was held up at this mark or the one before.
pub proof fn five_minutes_look_back_one_mark(totals: Totals, mark: Size) {
  require mark <= totals.last_mark()
  claim is_behind(totals, mark, 5)
    == (is_held_up(totals, mark, 5) or is_held_up(totals, mark - 1, 5))
}

// Whether the queue was behind at all of `marks`, and they couldn't be extended.
pub spec fn is_whole_pileup(totals: Totals, marks: Span, limit: Limit) -> Bool {
  opaque
  every mark in max(marks.from - 1, 0)..=min(marks.to, totals.last_mark()) {
    marks.has(mark) == is_behind(totals, mark, limit)
  }
}

// Whether every job that the pileup held up had left by its end, or else the counts end in it.
pub spec fn outlasts_its_waits(totals: Totals, pileup: Pileup, limit: Limit) -> Bool {
  every mark in pileup.marks.from..pileup.marks.to {
    if is_held_up(totals, mark, limit) {
      wait = wait_at(totals, mark)
      mark * 60 + wait.seconds() <= pileup.end() * 60 and (wait is :about(_) or pileup.is_open)
    }
  }
}

// Whether the pileup's figures are the ones that its marks have. Any job that's still waiting may
// yet turn out to have waited longest, so the longest wait is then only a minimum.
pub spec fn has_true_figures(totals: Totals, pileup: Pileup) -> Bool {
  opaque
  marks = pileup.marks
  marks.to <= totals.last_mark() + 1
    and pileup.is_open == (marks.to > totals.last_mark())
    and pileup.end() == min(marks.to, totals.last_mark())
    and marks.from <= pileup.peak < marks.to
    and marks.from <= pileup.worst < marks.to
    and pileup.longest_wait.seconds() == wait_at(totals, pileup.worst).seconds()
    and (every mark in marks.from..marks.to {
      totals.backlog(mark) <= totals.backlog(pileup.peak)
        and wait_at(totals, mark).seconds() <= pileup.longest_wait.seconds()
    })
    and (pileup.longest_wait is :at_least(_))
      == (any mark in marks.from..marks.to { wait_at(totals, mark) is :at_least(_) })
}

// Whether a job that's in the queue at `mark` is still there a minute later, or the counts end.
spec fn stays_a_minute(totals: Totals, mark: Int) -> Bool {
  mark >= 0 and (mark >= totals.last_mark() or totals.departed[mark + 1] < totals.arrived[mark])
}

// Whether there's a backlog at each mark, and the workers never caught up twice running.
pub spec fn has_jobs_waiting(totals: Totals, marks: Span) -> Bool {
  opaque
  marks.to <= totals.last_mark() + 1 and every mark in marks.from..marks.to {
    totals.backlog(mark) > 0 and (stays_a_minute(totals, mark) or stays_a_minute(totals, mark - 1))
  }
}

// Whether one pileup is over before the other begins, so that they share no mark and no minute.
pub spec fn comes_before(earlier: Pileup, later: Pileup) -> Bool {
  earlier.marks.to < later.marks.from and earlier.end() <= later.start()
}

pub fn find(totals: Totals, limit: Limit) -> List<Pileup> {
  claim every pileup in result { has_true_figures(totals, pileup) }
  claim every pileup in result { has_jobs_waiting(totals, pileup.marks) }
  claim every pileup in result { is_whole_pileup(totals, pileup.marks, limit) }
  claim every pileup in result { outlasts_its_waits(totals, pileup, limit) }
  claim every later in 0..result.size {
    every earlier in 0..later { comes_before(result[earlier], result[later]) }
  }

  // No long wait is left out, and no pileup is reported without one.
  claim every mark in 0..=totals.last_mark() {
    if wait_at(totals, mark).seconds() >= limit * 60 { result.any(it => it.marks.has(mark)) }
  }

  claim every pileup in result { pileup.longest_wait.seconds() >= limit * 60 }

  candidates = stretches_behind(totals, limit).map(marks => measure(totals, marks))
  prove every pileup in candidates { outlasts_its_waits(totals, pileup, limit) } by {
    whole_pileup_outlasts_its_waits(totals, pileup, limit)
  }

  candidates.filter(pileup => pileup.longest_wait.seconds() >= limit * 60)
}

// No held-up job is waiting at the mark after a pileup, so all of its own had left by then.
proof fn whole_pileup_outlasts_its_waits(totals: Totals, pileup: Pileup, limit: Limit) {
  require has_true_figures(totals, pileup) and is_whole_pileup(totals, pileup.marks, limit)
  claim outlasts_its_waits(totals, pileup, limit)

  prove pileup.is_open or not is_behind(totals, pileup.end(), limit)
}

fn stretches_behind(totals: Totals, limit: Limit) -> List<Span> {
  claim every marks in result { marks.to <= totals.last_mark() + 1 }
  claim every marks in result { has_jobs_waiting(totals, marks) }
  claim every marks in result { is_whole_pileup(totals, marks, limit) }
  claim every later in 0..result.size {
    every earlier in 0..later { result[earlier].to < result[later].from }
  }

  claim every mark in 0..=totals.last_mark() {
    if wait_at(totals, mark).seconds() >= limit * 60 { result.any(marks => marks.has(mark)) }
  }

  spans.runs(marks_behind(totals, limit))
}

fn measure(totals: Totals, marks: Span) -> Pileup {
  require marks.to <= totals.last_mark() + 1
  claim result.marks == marks and has_true_figures(totals, result)

  var peak = marks.from, worst = marks.from
  var longest = wait_at(totals, worst).seconds()
  var is_minimum = false
  for mark in marks.from..marks.to {
    wait = wait_at(totals, mark)
    if totals.backlog(mark) > totals.backlog(peak) { peak = mark }
    if wait.seconds() > longest { (worst, longest) = (mark, wait.seconds()) }
    if wait is :at_least(_) { is_minimum = true }
  }

  longest_wait: Wait = if is_minimum { :at_least(longest) } else { :about(longest) }
  Pileup { marks, peak, worst, longest_wait, is_open: marks.has(totals.last_mark()) }
}
