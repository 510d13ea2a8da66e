// How many of the jobs that were queued in some minutes went out on time.
import ./pileups { Patience }
import ./replay { Replay }
import ./spans { Span }
import ./totals { Totals, never_falls }
import ./waits { wait_between }

pub data Punctuality {
  on_time: Int = 0,
  late: Int = 0,
  // These were still waiting when the counts ended, and hadn't yet reached the limit.
  undecided: Int = 0,
}

pub fn Punctuality.queued(self) -> Int { @on_time + @late + @undecided }

// Returns the share that were on time, in tenths of a percent. It's a minimum if any are undecided.
pub fn Punctuality.share(self) -> Int {
  require @queued() > 0

  @on_time * 1000 / @queued()
}

pub fn real(totals: Totals, minutes: Span, patience: Patience) -> Punctuality {
  require minutes.to <= totals.last_mark()

  count(totals.arrived, totals.departed, minutes, patience)
}

pub fn imagined(replay: Replay, minutes: Span, patience: Patience) -> Punctuality {
  require minutes.to < replay.arrived.size

  count(replay.arrived, replay.departed, minutes, patience)
}

fn count(arrived: [Int], departed: [Int], minutes: Span, patience: Patience) -> Punctuality {
  require minutes.to < arrived.size == departed.size
  proved require never_falls(departed)

  var jobs = Punctuality {}
  for at in minutes.from..minutes.to {
    queued = arrived[at + 1] - arrived[at]
    match wait_between(arrived, departed, at + 1) {
      :about(seconds) | :at_least(seconds) if seconds >= patience * 60 => jobs.late += queued
      :about(_) => jobs.on_time += queued
      :at_least(_) | :unknown => jobs.undecided += queued
    }
  }

  jobs
}
