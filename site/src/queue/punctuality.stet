// How many of the jobs that were queued in some minutes went out on time.
import ./pileups { Limit }
import ./replay { Replay }
import ./spans { Span }
import ./totals { Totals, never_falls }
import ./waits { Wait, is_cleared_by, wait_at, wait_between }
import ./workers { Workers }

pub type Punctuality {
  pub readonly on_time: Int = 0,
  pub readonly late: Int = 0,
  // These were still waiting when the counts ended, and hadn't yet reached the limit.
  pub readonly undecided: Int = 0,
}
  claim @on_time >= 0 and @late >= 0 and @undecided >= 0

pub fn Punctuality.queued(self) -> Int { @on_time + @late + @undecided }

// Returns the share that were on time, in tenths of a percent. It's a minimum if any are undecided.
pub fn Punctuality.share(self) -> Int {
  require @queued() > 0
  claim result * @queued() <= @on_time * 1000 < (result + 1) * @queued()

  // Nobody is told that every job was on time unless it was.
  claim 0 <= result <= 1000 and (result == 1000) == (@late == 0 and @undecided == 0)

  @on_time * 1000 / @queued()
}

spec fn if_on_time(jobs: Int, wait: Wait, limit: Limit) -> Int {
  if wait is :about(seconds) and seconds < limit * 60 { jobs } else { 0 }
}

spec fn if_late(jobs: Int, wait: Wait, limit: Limit) -> Int {
  if wait.seconds() >= limit * 60 { jobs } else { 0 }
}

// A minute's jobs, if the last of them had left a second before the limit.
spec fn if_gone(arrived: [Int], departed: [Int], at: Int, limit: Limit) -> Int {
  require 0 <= at and at + 1 < arrived.size == departed.size

  place = arrived[at + 1]
  is_gone = is_cleared_by(departed, place, (at + 1 + limit) * 60 - 1)
  if is_gone and departed[at + 1] <= place { place - arrived[at] } else { 0 }
}

pub fn real(totals: Totals, minutes: Span, limit: Limit) -> Punctuality {
  require minutes.to <= totals.last_mark()
  claim result.queued() == totals.minutes[minutes.from..minutes.to].sum(minute => minute.queued)

  // A minute's jobs take the wait that the caliper reads at its end.
  claim result.on_time == range_list(minutes.from, minutes.to).sum(at => {
    if_on_time(totals.minutes[at].queued, wait_at(totals, at + 1), limit)
  })

  claim result.late == range_list(minutes.from, minutes.to).sum(at => {
    if_late(totals.minutes[at].queued, wait_at(totals, at + 1), limit)
  })

  proof reads_as_caliper(totals, minutes, limit)
  count(totals.arrived, totals.departed, minutes, limit)
}

pub fn imagined(replay: Replay, minutes: Span, limit: Limit) -> Punctuality {
  require minutes.to < replay.arrived.size
  claim result.queued() == replay.arrived[minutes.to] - replay.arrived[minutes.from]
  claim result.on_time == range_list(minutes.from, minutes.to).sum(at => {
    if_on_time(replay.arrived[at + 1] - replay.arrived[at], replay.wait_at(at + 1), limit)
  })

  count(replay.arrived, replay.departed, minutes, limit)
}

fn count(arrived: [Int], departed: [Int], minutes: Span, limit: Limit) -> Punctuality {
  require minutes.to < arrived.size == departed.size
  proved require never_falls(arrived) and never_falls(departed)
  claim result.queued() == arrived[minutes.to] - arrived[minutes.from]
  claim result.on_time == range_list(minutes.from, minutes.to).sum(at => {
    if_on_time(arrived[at + 1] - arrived[at], wait_between(arrived, departed, at + 1), limit)
  })

  claim result.late == range_list(minutes.from, minutes.to).sum(at => {
    if_late(arrived[at + 1] - arrived[at], wait_between(arrived, departed, at + 1), limit)
  })

  // Jobs are called on time just when they were seen to leave in time, and never while they wait.
  claim result.on_time
    == range_list(minutes.from, minutes.to).sum(at => if_gone(arrived, departed, at, limit))
  claim result.on_time <= max(departed[departed.size - 1] - arrived[minutes.from], 0)

  // Once the counts run on for as long as the limit, every job is either on time or late.
  claim if minutes.to + limit < arrived.size
      and every mark in 0..arrived.size { departed[mark] <= arrived[mark] } {
    result.undecided == 0
  }

  var jobs = Punctuality {}
  for at in minutes.from..minutes.to {
    queued = arrived[at + 1] - arrived[at]
    wait = wait_between(arrived, departed, at + 1)

    // A wait is under the limit exactly when its job has left a second before it.
    prove if_on_time(queued, wait, limit) == if_gone(arrived, departed, at, limit) by {
      if wait is not :unknown {
        waits.is_within(departed, arrived[at + 1], at + 1, wait, limit * 60 - 1)
      }
    }

    match wait {
      :about(seconds) | :at_least(seconds) if seconds >= limit * 60 => jobs.late += queued
      :about(_) => jobs.on_time += queued
      :at_least(_) | :unknown => jobs.undecided += queued
    }
  }

  jobs
}

// The running totals give each minute the jobs that it really had, and the caliper's wait.
proof fn reads_as_caliper(totals: Totals, minutes: Span, limit: Limit) {
  require minutes.to <= totals.last_mark()
  claim every at in minutes.from..minutes.to {
    totals.arrived[at + 1] - totals.arrived[at] == totals.minutes[at].queued
      and wait_between(totals.arrived, totals.departed, at + 1) == wait_at(totals, at + 1)
  }
}

// A longer limit never lowers the share.
pub proof fn longer_limit_never_hurts(totals: Totals, minutes: Span, short: Limit, long: Limit) {
  require minutes.to <= totals.last_mark() and short <= long
  claim if real(totals, minutes, short) returns strict and real(totals, minutes, long) returns lax {
    strict.queued() == lax.queued() and (lax.queued() == 0 or strict.share() <= lax.share())
  }

  if real(totals, minutes, short) returns strict and real(totals, minutes, long) returns lax {
    sum_le(
      range_list(minutes.from, minutes.to),
      at => if_on_time(totals.minutes[at].queued, wait_at(totals, at + 1), short),
      at => if_on_time(totals.minutes[at].queued, wait_at(totals, at + 1), long),
    )
    prove strict.on_time <= lax.on_time
  }
}

// Nor does a longer limit or a higher setting lower the replay's.
pub proof fn replayed_share_never_falls(
  totals: Totals,
  minutes: Span,
  fewer: Workers,
  more: Workers,
  short: Limit,
  long: Limit,
) {
  require minutes.to <= totals.last_mark() and fewer <= more and short <= long
  claim if Replay(totals, fewer) returns slow
      and Replay(totals, more) returns fast
      and imagined(slow, minutes, short) returns before
      and imagined(fast, minutes, long) returns after {
    before.queued() == after.queued() and (after.queued() == 0 or before.share() <= after.share())
  }

  if Replay(totals, fewer) returns slow and Replay(totals, more) returns fast {
    replay.backlogs_fall(totals, fewer, more, totals.last_mark())
    prove every at in minutes.from..minutes.to {
      if_gone(slow.arrived, slow.departed, at, short)
        <= if_gone(fast.arrived, fast.departed, at, long)
    } by {
      // A job that had left in time has left with more workers too, and so by any later limit.
      (place, second) = (totals.arrived[at + 1], (at + 1 + short) * 60 - 1)
      waits.cleared_in_faster(slow.departed, fast.departed, place, second)
      waits.stays_cleared(fast.departed, place, second, (at + 1 + long) * 60 - 1)
    }

    sum_le(
      range_list(minutes.from, minutes.to),
      at => if_gone(slow.arrived, slow.departed, at, short),
      at => if_gone(fast.arrived, fast.departed, at, long),
    )
  }
}
