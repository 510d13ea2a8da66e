// Runs the counts again, as if there had been more workers all along.
import ./pileups { Patience }
import ./spans { Span }
import ./totals { Totals }
import ./waits { Wait, wait_between }
import ./workers { Workers }

// It isn't a Totals, since one of its minutes can finish more jobs than a real count may have.
pub type Replay { pub readonly arrived: List<Int>, pub readonly departed: List<Int> }
  claim @arrived.size == @departed.size

pub fn Replay.new(totals: Totals, setting: Workers) -> Replay {
  var departed: List<Int> = [0]
  for at, minute in totals.minutes {
    most_leaving = minute.finished * setting / 10 + minute.discarded
    departed.push(min(departed[at] + most_leaving, totals.arrived[at + 1]))
  }

  Replay { arrived: totals.arrived, departed }
}

pub fn Replay.backlog(self, mark: Size) -> Int {
  require mark < @arrived.size

  @arrived[mark] - @departed[mark]
}

pub fn Replay.wait_at(self, mark: Size) -> Wait {
  require mark < @arrived.size

  wait_between(@arrived, @departed, mark)
}

pub data Figures { peak_backlog: Int, longest_wait: Wait }

// Returns what a pileup's marks are like in the replay.
pub fn Replay.figures(self, marks: Span) -> Figures {
  require marks.to <= @arrived.size

  var peak_backlog = 0, longest = 0
  var is_minimum = false
  for mark in marks.from..marks.to {
    wait = @wait_at(mark)
    peak_backlog = max(peak_backlog, @backlog(mark))
    longest = max(longest, wait.seconds())
    if wait is :at_least(_) { is_minimum = true }
  }

  longest_wait: Wait = if is_minimum { :at_least(longest) } else { :about(longest) }
  Figures { peak_backlog, longest_wait }
}

// Returns the lowest setting whose replay keeps all the waits at `marks` under the limit.
pub fn enough_workers(totals: Totals, marks: Span, patience: Patience) -> Workers? {
  require marks.to <= totals.last_mark() + 1

  workers.lowest(setting => Replay(totals, setting).keeps_waits_under(marks, patience))
}

// A job that's still waiting may yet pass the limit, however short its minimum is.
fn Replay.keeps_waits_under(self, marks: Span, patience: Patience) -> Bool {
  require marks.to <= @arrived.size

  @figures(marks).longest_wait is :about(seconds) and seconds < patience * 60
}
