import ./helpers { Stretches, steady, totals_of }

test "a pileup has its times, its peak and its longest wait" {
  totals = Totals(0, steady(5, 10, 10) + steady(2, 70, 10) + steady(12, 0, 10) + steady(5, 10, 10))
  [pileup] = find(totals, 5) else panic("there's one pileup")
  expect (pileup.start(), pileup.peak, pileup.end()) == (5, 7, 19)
  expect pileup.longest_wait == :about(720) and not pileup.is_open
  expect find(totals, 15).is_empty()
}

test "in a stall, the longest wait comes before the largest backlog" {
  [pileup] = find(Totals(0, steady(10, 10, 0) + steady(1, 0, 100)), 5) else panic("there's one")
  expect (pileup.worst, pileup.peak) == (1, 10)
  expect pileup.longest_wait == :about(546)
}

test "a wait of exactly the limit makes a pileup" {
  expect find(Totals(300, steady(5, 0, 60)), 5).size == 1
  expect find(Totals(299, steady(4, 0, 60) + steady(1, 1, 60)), 5).is_empty()
}

test "a wait that dips under the limit and comes back is one pileup" {
  wave = steady(3, 0, 10) + steady(1, 40, 10)
  expect find(Totals(60, wave + wave + steady(6, 0, 10)), 5).size == 1
}

test "stretches that meet are one, though the first has no wait that reaches the limit" {
  // The first job waits 14 minutes, and the others, which come as it leaves, wait 60.
  first = steady(1, 1, 0) + steady(12, 0, 0)
  rest = steady(59, 0, 0) + steady(1, 0, 100)
  met = Totals(0, first + steady(1, 0, 0) + steady(1, 100, 1) + rest)
  expect find(met, 60).map(it => (it.start(), it.end())) == [(0, 75)]

  // With a mark between them at which no held-up job is waiting, they stay apart.
  apart = Totals(0, first + steady(1, 0, 1) + steady(1, 100, 0) + rest)
  expect find(apart, 60).map(it => (it.start(), it.end())) == [(14, 75)]
}

test "a pileup that outlasts the counts has only a minimum for its longest wait" {
  [pileup] = find(Totals(0, steady(20, 20, 10)), 5) else panic("there's one pileup")
  expect pileup.is_open and pileup.end() == 20
  expect pileup.longest_wait == :at_least(600)
}

test "a few jobs in flight at the end aren't a pileup" {
  expect find(Totals(3, steady(20, 10, 10)), 5).is_empty()
}

test "pileups match the waits of held-up jobs, laid over each other" (
  start: u8,
  stretches: Stretches,
  later: Stretches,
) {
  // Few generated pileups would ever end, so the queue is emptied between the two parts.
  first = totals_of(start, stretches)
  emptied = steady(1, 0, first.backlog(first.last_mark()))
  totals = Totals(start, first.minutes + emptied + totals_of(0, later).minutes)
  limit = each(5, 6, 15, 30, 60)
  var is_covered = List.filled(totals.last_mark() + 1, false)
  for mark in 0..=totals.last_mark() {
    marks_waited = match wait_at(totals, mark) {
      :at_least(_) => is_covered.size - mark
      :about(seconds) if seconds * 5 > limit * 60 => seconds.ceil_div(60)
      else => 0
    }

    for waited in 0..marks_waited { is_covered[mark + waited] = true }
  }

  long_waits = List
    .filled_by(is_covered.size, mark => mark)
    .filter(mark => wait_at(totals, mark).seconds() >= limit * 60)
  expect find(totals, limit).map(pileup => pileup.marks)
    == spans.runs(is_covered).filter(marks => long_waits.any(mark => marks.has(mark)))
}
