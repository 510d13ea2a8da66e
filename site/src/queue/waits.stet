// The horizontal gap between the curves. Counts don't say which job was which, so a wait is an
// estimate: it takes jobs to leave in the order that they came, and evenly through each minute.
import ./totals { Totals }

pub type Wait =
  | about(seconds: Int)
  // The job was still waiting when the counts ended.
  | at_least(seconds: Int)
  // The backlog was negative, so there's no gap to measure.
  | unknown

// Whether the departures had caught up, by this second, with the jobs that had arrived by `mark`.
pub spec fn is_cleared_by(totals: Totals, mark: Int, second: Int) -> Bool {
  minute = second / 60
  if minute >= totals.last_mark() {
    return totals.departed[totals.last_mark()] >= totals.arrived[mark]
  }

  per_minute = totals.departed[minute + 1] - totals.departed[minute]
  totals.departed[minute] * 60 + per_minute * (second % 60) >= totals.arrived[mark] * 60
}

// Returns the wait of a job that was at the back of the queue at `mark`.
pub fn wait_at(totals: Totals, mark: Size) -> Wait {
  require mark <= totals.last_mark()
  claim (result is :unknown) == (totals.backlog(mark) < 0)

  // A job that's still waiting gets only a minimum, which is how long it was seen to wait.
  claim (result is :at_least(_)) == (totals.departed[totals.last_mark()] < totals.arrived[mark])
  claim if result is :at_least(seconds) { seconds == (totals.last_mark() - mark) * 60 }

  // Any other wait ends at the second when the departures catch up.
  claim if result is :about(seconds) {
    is_cleared_by(totals, mark, mark * 60 + seconds)
      and (seconds == 0 or not is_cleared_by(totals, mark, mark * 60 + seconds - 1))
  }

  // Nobody is told of a delivery that the counts don't show, or of no wait behind a backlog.
  claim if result is :about(seconds) { 0 <= seconds <= (totals.last_mark() - mark) * 60 }
  claim (result == :about(0)) == (totals.backlog(mark) == 0)

  wait_between(totals.arrived, totals.departed, mark)
}

// Returns that wait for any two running totals, whether they're real or imagined.
pub fn wait_between(arrived: [Int], departed: [Int], mark: Size) -> Wait {
  require mark < arrived.size == departed.size

  place = arrived[mark]
  if place < departed[mark] { return :unknown }
  if place == departed[mark] { return :about(0) }

  cleared = departed.partition_point(count => count < place)
  if cleared == departed.size { return :at_least((departed.size - 1 - mark) * 60) }

  before = departed[cleared - 1]
  :about((cleared - 1 - mark) * 60 + seconds_to_clear(place - before, departed[cleared] - before))
}

fn seconds_to_clear(jobs: Int, per_minute: Int) -> Int {
  require 0 < jobs <= per_minute
  claim 1 <= result <= 60 and per_minute * (result - 1) < jobs * 60 <= per_minute * result

  (jobs * 60).ceil_div(per_minute)
}

// How long the job is known to have waited.
pub fn Wait.seconds(self) -> Int {
  claim if self is :about(seconds) | :at_least(seconds) { result == seconds } else { result == 0 }

  match self {
    :about(seconds) | :at_least(seconds) => seconds
    :unknown => 0
  }
}

// Returns the wait of the oldest job that was still in the queue at the end, if there was one.
pub fn oldest_waiting(totals: Totals) -> Wait? {
  claim (result is none) == (totals.backlog(totals.last_mark()) <= 0)
  claim if result is some(wait) { wait is :at_least(_) }

  // Its age runs to the end, from the first mark by which a job that never left had arrived.
  spec all_departed = totals.departed[totals.last_mark()]
  claim every mark, arrived in totals.arrived {
    if arrived > all_departed and (mark == 0 or totals.arrived[mark - 1] <= all_departed) {
      result is some(:at_least(age)) and age == (totals.last_mark() - mark) * 60
    }
  }

  // The caliper never finds a job that's still waiting and is older.
  claim every mark in 0..=totals.last_mark() {
    if wait_at(totals, mark) is :at_least(seconds) {
      result is some(:at_least(age)) and seconds <= age
    }
  }

  gone = totals.departed[totals.last_mark()]
  wait_at(totals, try totals.arrived.find_where(count => count > gone))
}
