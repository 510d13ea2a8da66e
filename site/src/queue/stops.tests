import ./helpers { steady }
import ./totals { Minute }

fn stop_in(minutes: [Minute]) -> (Int, Int)? {
  longest(Totals(0, minutes), 0, minutes.size).map(stop => (stop.from, stop.length()))
}

const one_job = steady(1, 10, 1)

test "a stop takes five minutes, and one finished job ends it" {
  expect stop_in(one_job + steady(5, 10, 0)) == (1, 5)
  expect stop_in(steady(4, 10, 0) + one_job + steady(4, 10, 0)) is none
}

test "the longest stop is given, and the earliest on a tie" {
  expect stop_in(steady(6, 10, 0) + one_job + steady(7, 10, 0)) == (7, 7)
  expect stop_in(steady(6, 10, 0) + one_job + steady(6, 10, 0)) == (0, 6)
}

test "workers with nothing left waiting haven't stopped" {
  expect stop_in(steady(9, 0, 0) + steady(5, 1, 0)) == (9, 5)
  expect stop_in(steady(4, 10, 0) + steady(1, 0, 0, discarded: each(40, 41))) is none
}

test "discarding jobs doesn't end a stop" {
  expect stop_in(steady(5, 10, 0, discarded: 9)) == (0, 5)
}

test "only the minutes that are asked about count" {
  totals = Totals(0, steady(20, 10, 0))
  expect longest(totals, 3, 9) == Span { from: 3, to: 9 }
  expect longest(totals, 3, 7) is none
}
