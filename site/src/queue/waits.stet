// The horizontal gap between the curves. Counts don't say which job was which, so a wait is an
// estimate: it takes jobs to leave in the order that they came, and evenly through each minute.
import ./totals { Totals, never_falls }

pub type Wait =
  | about(seconds: Int)
  // The job was still waiting when the counts ended.
  | at_least(seconds: Int)
  // The backlog was negative, so there's no gap to measure.
  | unknown

// Whether the departures had caught up, by this second, with the first `place` jobs.
pub spec fn is_cleared_by(departed: [Int], place: Int, second: Int) -> Bool {
  minute = second / 60
  if minute >= departed.size - 1 { return departed[departed.size - 1] >= place }

  per_minute = departed[minute + 1] - departed[minute]
  departed[minute] * 60 + per_minute * (second % 60) >= place * 60
}

// Whether they first did so this many seconds after `mark`.
pub spec fn ends_after(departed: [Int], place: Int, mark: Int, seconds: Int) -> Bool {
  is_cleared_by(departed, place, mark * 60 + seconds)
    and (seconds == 0 or not is_cleared_by(departed, place, mark * 60 + seconds - 1))
}

// Whether this is the wait of the job that had this place in the queue at `mark`.
pub spec fn is_wait(departed: [Int], place: Int, mark: Size, wait: Wait) -> Bool {
  require mark < departed.size

  last = departed.size - 1
  match wait {
    :unknown => place < departed[mark]
    :at_least(seconds) => departed[last] < place and seconds == (last - mark) * 60
    :about(seconds) => departed[mark] <= place <= departed[last]
      and 0 <= seconds <= (last - mark) * 60
      and ends_after(departed, place, mark, seconds)
  }
}

// Returns the wait of a job that was at the back of the queue at `mark`.
pub fn wait_at(totals: Totals, mark: Size) -> Wait {
  require mark <= totals.last_mark()
  claim (result is :unknown) == (totals.backlog(mark) < 0)

  // A job that's still waiting gets only a minimum, which is how long it was seen to wait.
  claim (result is :at_least(_)) == (totals.departed[totals.last_mark()] < totals.arrived[mark])
  claim if result is :at_least(seconds) { seconds == (totals.last_mark() - mark) * 60 }

  // Any other wait ends at the second when the departures catch up.
  claim if result is :about(seconds) {
    ends_after(totals.departed, totals.arrived[mark], mark, seconds)
  }

  // Nobody is told of a delivery that the counts don't show, or of no wait behind a backlog.
  claim if result is :about(seconds) { 0 <= seconds <= (totals.last_mark() - mark) * 60 }
  claim (result == :about(0)) == (totals.backlog(mark) == 0)

  wait_between(totals.arrived, totals.departed, mark)
}

// Returns that wait for any two running totals, whether they're real or imagined.
pub fn wait_between(arrived: [Int], departed: [Int], mark: Size) -> Wait {
  require mark < arrived.size == departed.size
  proved require never_falls(departed)
  claim is_wait(departed, arrived[mark], mark, result)

  place = arrived[mark]
  if place < departed[mark] { return :unknown }
  if place == departed[mark] { return :about(0) }

  cleared = departed.partition_point(count => count < place)
  if cleared == departed.size { return :at_least((departed.size - 1 - mark) * 60) }

  before = departed[cleared - 1]
  :about((cleared - 1 - mark) * 60 + seconds_to_clear(place - before, departed[cleared] - before))
}

fn seconds_to_clear(jobs: Int, per_minute: Int) -> Int {
  require 0 < jobs <= per_minute
  claim 1 <= result <= 60 and per_minute * (result - 1) < jobs * 60 <= per_minute * result

  (jobs * 60).ceil_div(per_minute)
}

// How long the job is known to have waited.
pub fn Wait.seconds(self) -> Int {
  claim if self is :about(seconds) | :at_least(seconds) { result == seconds } else { result == 0 }

  match self {
    :about(seconds) | :at_least(seconds) => seconds
    :unknown => 0
  }
}

// Returns the wait of the oldest job that was still in the queue at the end, if there was one.
pub fn oldest_waiting(totals: Totals) -> Wait? {
  claim (result is none) == (totals.backlog(totals.last_mark()) <= 0)
  claim if result is some(wait) { wait is :at_least(_) }

  // Its age runs to the end, from the first mark by which a job that never left had arrived.
  spec all_departed = totals.departed[totals.last_mark()]
  claim every mark, arrived in totals.arrived {
    if arrived > all_departed and (mark == 0 or totals.arrived[mark - 1] <= all_departed) {
      result is some(:at_least(age)) and age == (totals.last_mark() - mark) * 60
    }
  }

  // The caliper never finds a job that's still waiting and is older.
  claim every mark in 0..=totals.last_mark() {
    if wait_at(totals, mark) is :at_least(seconds) {
      result is some(:at_least(age)) and seconds <= age
    }
  }

  gone = totals.departed[totals.last_mark()]
  wait_at(totals, try totals.arrived.find_where(count => count > gone))
}

// A job that has left one queue has left another, if its departures are never behind.
pub proof fn cleared_in_faster(slow: [Int], fast: [Int], place: Int, second: Int) {
  require 0 < slow.size == fast.size and second >= 0
  require every mark in 0..slow.size { slow[mark] <= fast[mark] }
  claim if is_cleared_by(slow, place, second) { is_cleared_by(fast, place, second) }
}

// A wait is known to be within `limit` seconds exactly when its job has left by then.
pub proof fn is_within(departed: [Int], place: Int, mark: Size, wait: Wait, limit: Int) {
  require mark < departed.size and never_falls(departed) and limit >= 0
  require is_wait(departed, place, mark, wait) and wait is not :unknown
  claim (wait is :about(seconds) and seconds <= limit)
    == is_cleared_by(departed, place, mark * 60 + limit)

  end = mark * 60 + wait.seconds()
  if wait is :at_least(_) {
    // It hadn't left by the end, so it hadn't at any time.
    stays_cleared(departed, place, mark * 60 + limit, max(end, mark * 60 + limit))
  } else if wait.seconds() <= limit {
    // It had left when its wait ended, and so by the limit.
    stays_cleared(departed, place, end, mark * 60 + limit)
  } else {
    // It hadn't left a second before its wait ended, and so not by the limit.
    stays_cleared(departed, place, mark * 60 + limit, end - 1)
  }
}

pub proof fn stays_cleared(departed: [Int], place: Int, second: Int, later: Int) {
  require departed.size > 0 and never_falls(departed) and 0 <= second <= later
  claim if is_cleared_by(departed, place, second) { is_cleared_by(departed, place, later) }
}
