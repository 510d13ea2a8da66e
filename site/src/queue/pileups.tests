import ./helpers { steady }

test "a pileup has its times, its peak and its longest wait" {
  totals = Totals(0, steady(5, 10, 10) + steady(2, 70, 10) + steady(12, 0, 10) + steady(5, 10, 10))
  [pileup] = find(totals, 5) else panic("there's one pileup")
  expect (pileup.start(), pileup.peak, pileup.end()) == (5, 7, 19)
  expect pileup.longest_wait == :about(720) and not pileup.is_open
  expect find(totals, 15).is_empty()
}

test "in a stall, the longest wait comes before the largest backlog" {
  [pileup] = find(Totals(0, steady(10, 10, 0) + steady(1, 0, 100)), 5) else panic("there's one")
  expect (pileup.worst, pileup.peak) == (1, 10)
  expect pileup.longest_wait == :about(546)
}

test "a wait of exactly the limit makes a pileup" {
  expect find(Totals(300, steady(5, 0, 60)), 5).size == 1
  expect find(Totals(299, steady(4, 0, 60) + steady(1, 1, 60)), 5).is_empty()
}

test "a wait that dips under the limit and comes back is one pileup" {
  wave = steady(3, 0, 10) + steady(1, 40, 10)
  expect find(Totals(60, wave + wave + steady(6, 0, 10)), 5).size == 1
}

test "a pileup that outlasts the counts has only a minimum for its longest wait" {
  [pileup] = find(Totals(0, steady(20, 20, 10)), 5) else panic("there's one pileup")
  expect pileup.is_open and pileup.end() == 20
  expect pileup.longest_wait == :at_least(600)
}

test "a few jobs in flight at the end aren't a pileup" {
  expect find(Totals(3, steady(20, 10, 10)), 5).is_empty()
}
