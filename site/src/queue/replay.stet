// Runs the counts again, as if there had been more workers all along.
import ./pileups { Limit }
import ./spans { Span }
import ./totals { Totals, never_falls }
import ./waits { Wait, cleared_in_faster, is_cleared_by, is_wait, wait_at, wait_between }
import ./workers { Workers }

// It isn't a Totals, since one of its minutes can finish more jobs than a real count may have.
pub type Replay { pub readonly arrived: List<Int>, pub readonly departed: List<Int> }
  claim @arrived.size == @departed.size and never_falls(@arrived) and never_falls(@departed)
  // No more jobs leave than are there.
  claim every mark, departed in @departed { 0 <= departed <= @arrived[mark] }

// The replay's backlog at a mark, in the words of its rule.
spec fn backlog_with(totals: Totals, setting: Workers, mark: Int) -> Int {
  require 0 <= mark <= totals.last_mark()
  claim result >= 0

  if mark == 0 { return totals.starting_backlog }
  minute = totals.minutes[mark - 1]
  there = backlog_with(totals, setting, mark - 1) + minute.queued
  there - min(minute.finished * setting / 10 + minute.discarded, there)
}

spec fn departures_with(totals: Totals, setting: Workers) -> [Int] {
  List.filled_by(
    totals.last_mark() + 1,
    mark => totals.arrived[mark] - backlog_with(totals, setting, mark),
  )
}

pub fn Replay.new(totals: Totals, setting: Workers) -> Replay {
  claim result.arrived == totals.arrived and result.departed == departures_with(totals, setting)

  var departed: List<Int> = [0]
  for at, minute in totals.minutes {
    most_leaving = minute.finished * setting / 10 + minute.discarded
    departed.push(min(departed[at] + most_leaving, totals.arrived[at + 1]))
  }

  Replay { arrived: totals.arrived, departed }
}

pub fn Replay.backlog(self, mark: Size) -> Int {
  require mark < @arrived.size
  claim result >= 0

  @arrived[mark] - @departed[mark]
}

pub fn Replay.wait_at(self, mark: Size) -> Wait {
  require mark < @arrived.size
  claim is_wait(@departed, @arrived[mark], mark, result) and result is not :unknown

  wait_between(@arrived, @departed, mark)
}

pub data Figures { peak_backlog: Int, longest_wait: Wait }

// Returns what a pileup's marks are like in the replay.
pub fn Replay.figures(self, marks: Span) -> Figures {
  require marks.to <= @arrived.size
  claim every mark in marks.from..marks.to {
    @backlog(mark) <= result.peak_backlog
      and @wait_at(mark).seconds() <= result.longest_wait.seconds()
  }

  claim any mark in marks.from..marks.to { @backlog(mark) == result.peak_backlog }
  claim any mark in marks.from..marks.to {
    @wait_at(mark).seconds() == result.longest_wait.seconds()
  }

  claim result.longest_wait is not :unknown
  claim (result.longest_wait is :at_least(_))
    == any mark in marks.from..marks.to { @wait_at(mark) is :at_least(_) }

  var peak_backlog = 0, longest = 0
  var is_minimum = false
  for mark in marks.from..marks.to {
    invariant if mark == marks.from {
      peak_backlog == 0 and longest == 0
    } else {
      (any seen in marks.from..mark { @backlog(seen) == peak_backlog })
        and any seen in marks.from..mark { @wait_at(seen).seconds() == longest }
    }

    wait = @wait_at(mark)
    peak_backlog = max(peak_backlog, @backlog(mark))
    longest = max(longest, wait.seconds())
    if wait is :at_least(_) { is_minimum = true }
  }

  longest_wait: Wait = if is_minimum { :at_least(longest) } else { :about(longest) }
  Figures { peak_backlog, longest_wait }
}

// Whether the job at each of `marks` has left a second before the limit, and before the counts end.
spec fn leave_in_time(arrived: [Int], departed: [Int], marks: Span, limit: Limit) -> Bool {
  require marks.to <= arrived.size == departed.size

  every mark in marks.from..marks.to {
    is_cleared_by(departed, arrived[mark], (mark + limit) * 60 - 1)
  }
}

spec fn is_enough(totals: Totals, setting: Workers, marks: Span, limit: Limit) -> Bool {
  require marks.to <= totals.last_mark() + 1

  leave_in_time(totals.arrived, departures_with(totals, setting), marks, limit)
}

// Returns the lowest setting whose replay keeps all the waits at `marks` under the limit.
pub fn enough_workers(totals: Totals, marks: Span, limit: Limit) -> Workers? {
  require marks.to <= totals.last_mark() + 1

  // That setting and all above it do so, and no other does.
  claim every setting: Workers {
    is_enough(totals, setting, marks, limit) == (result is some(lowest) and setting >= lowest)
  }

  // More workers never hurt, so seven replays can settle all 91 settings.
  var too_few: Int = workers.actual - 1, enough: Int = workers.most + 1
  while enough - too_few > 1 {
    invariant every setting: Workers {
      if setting <= too_few or setting >= enough {
        is_enough(totals, setting, marks, limit) == (setting >= enough)
      }
    }

    middle: Workers = (too_few + enough) / 2
    prove every other: Workers {
      if is_enough(totals, min(middle, other), marks, limit) {
        is_enough(totals, max(middle, other), marks, limit)
      }
    } by {
      more_are_enough(totals, min(middle, other), max(middle, other), marks, limit)
    }

    if Replay(totals, middle).keeps_waits_under(marks, limit) {
      enough = middle
    } else {
      too_few = middle
    }
  }

  Workers.of(enough)
}

// A job that's still waiting may yet pass the limit, however short its minimum is.
fn Replay.keeps_waits_under(self, marks: Span, limit: Limit) -> Bool {
  require marks.to <= @arrived.size
  claim result == leave_in_time(@arrived, @departed, marks, limit)
  claim result == every mark in marks.from..marks.to {
    @wait_at(mark) is :about(seconds) and seconds < limit * 60
  }

  for mark in marks.from..marks.to {
    wait = @wait_at(mark)
    proof waits.is_within(@departed, @arrived[mark], mark, wait, limit * 60 - 1)
    if wait is :at_least(_) or wait.seconds() >= limit * 60 { return false }
  }

  true
}

// At 1.0×, the backlogs and the waits are the real ones, unless the counts are inconsistent.
pub proof fn actual_workers_change_nothing(totals: Totals, mark: Size) {
  require mark <= totals.last_mark()
    and every at in 0..=totals.last_mark() { totals.backlog(at) >= 0 }

  claim if Replay(totals, 10) returns replay {
    replay.backlog(mark) == totals.backlog(mark) and replay.wait_at(mark) == wait_at(totals, mark)
  }

  prove every at in 0..=totals.last_mark() { backlog_with(totals, 10, at) == totals.backlog(at) }
  prove departures_with(totals, 10) == totals.departed
}

// A higher setting never makes a backlog or a wait larger, or turns a full wait into a minimum.
pub proof fn more_workers_never_hurt(totals: Totals, fewer: Workers, more: Workers, mark: Size) {
  require fewer <= more and mark <= totals.last_mark()

  claim if Replay(totals, fewer) returns slow and Replay(totals, more) returns fast {
    fast.backlog(mark) <= slow.backlog(mark)
      and fast.wait_at(mark).seconds() <= slow.wait_at(mark).seconds()
      and (fast.wait_at(mark) is :about(_) or slow.wait_at(mark) is :at_least(_))
  }

  backlogs_fall(totals, fewer, more, totals.last_mark())
  if Replay(totals, fewer) returns slow and Replay(totals, more) returns fast {
    seconds = slow.wait_at(mark).seconds()
    cleared_in_faster(slow.departed, fast.departed, totals.arrived[mark], mark * 60 + seconds)
    waits.is_within(fast.departed, totals.arrived[mark], mark, fast.wait_at(mark), seconds)
  }
}

pub proof fn backlogs_fall(totals: Totals, fewer: Workers, more: Workers, until: Int) {
  require fewer <= more and 0 <= until <= totals.last_mark()
  claim every mark in 0..=until {
    backlog_with(totals, more, mark) <= backlog_with(totals, fewer, mark)
  }

  if until > 0 { backlogs_fall(totals, fewer, more, until - 1) }
}

proof fn more_are_enough(totals: Totals, fewer: Workers, more: Workers, marks: Span, limit: Limit) {
  require fewer <= more and marks.to <= totals.last_mark() + 1
  claim if is_enough(totals, fewer, marks, limit) { is_enough(totals, more, marks, limit) }

  backlogs_fall(totals, fewer, more, totals.last_mark())
}
