import ./helpers { steady }
import ./totals { Minute }

test "a wait runs until the jobs ahead have left, to the second" {
  totals = Totals(0, steady(1, 100, 0) + steady(2, 0, 40) + steady(1, 20, 40))
  expect wait_at(totals, 0) == :about(0)
  expect wait_at(totals, 1) == :about(150)
  expect wait_at(totals, 3) == :about(30)
  expect oldest_waiting(totals) is none
}

test "discarded jobs move the queue along too" {
  expect wait_at(Totals(90, steady(2, 0, 5, discarded: 40)), 0) == :about(120)
}

test "a job that leaves at the last moment gets a full wait, and the one behind it a minimum" {
  totals = Totals(9, steady(1, 1, 3) + steady(2, 0, 3))
  expect wait_at(totals, 0) == :about(180)
  expect wait_at(totals, 1) == :at_least(120)
  expect wait_at(totals, 3) == :at_least(0)
  expect oldest_waiting(totals) == :at_least(120)
}

test "the oldest job is timed from the start, if some of the starting backlog is left" {
  expect oldest_waiting(Totals(7, steady(3, 5, 2))) == :at_least(180)
  expect oldest_waiting(Totals(6, steady(3, 5, 2))) == :at_least(120)
}

test "jobs that were counted out before they came aren't still waiting" {
  expect oldest_waiting(Totals(0, steady(1, 0, 10) + steady(4, 5, 0))) == :at_least(60)
}

test "there's no wait where the counts are inconsistent" {
  expect wait_at(Totals(0, steady(1, 1, 2)), 1) == :unknown
}

type Few = Int where 0 <= it <= 6

test "waits match a queue that's run one job at a time" (steps: List<(Few, Few)>) {
  var minutes = List<Minute>()
  var left_at = List<Int>()
  var newest: List<Int?> = [none]
  var joined = 0
  for at, (queued, capacity) in steps {
    joined += queued
    finished = min(capacity, joined - left_at.size)
    for nth in 1..=finished { left_at.push(at * 60 + nth * 60 / finished) }

    minutes.push(Minute { queued, finished })
    newest.push(if joined > left_at.size { joined - 1 } else { none })
  }

  totals = Totals(0, minutes)
  for mark, job in newest {
    expected: Wait = match job {
      none => :about(0)
      some(number) if number < left_at.size => :about(left_at[number] - mark * 60)
      some(_) => :at_least((steps.size - mark) * 60)
    }

    expect wait_at(totals, mark) == expected
  }
}
