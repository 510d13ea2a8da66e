// The two running totals, and the backlog between them.
//
// Time is counted in marks. Mark 0 is when the counts begin and mark 1 is a minute later, so the
// minute at index 0 lies between those two, and there's one more mark than there are minutes.
import ./spans { Span }

// These limits keep every total exact when it's drawn as a float.
pub const max_count = 1_000_000_000
pub type Count = Int where 0 <= it <= max_count
pub type Backlog = Int where 0 <= it <= 1_000_000_000_000_000, "Enter a whole number, 0 or more."

pub data Minute {
  queued: Count = 0,
  finished: Count = 0,
  discarded: Count = 0,
  // A hole is a long run of minutes that had no line. They count as 0, but may not have been idle.
  is_in_hole: Bool = false,
}

pub data Tally { queued: Int, finished: Int, discarded: Int }

pub fn tally(minutes: [Minute]) -> Tally {
  Tally {
    queued: minutes.sum(minute => minute.queued),
    finished: minutes.sum(minute => minute.finished),
    discarded: minutes.sum(minute => minute.discarded),
  }
}

pub type Totals {
  pub readonly starting_backlog: Backlog,
  pub readonly minutes: List<Minute>,
  // How many jobs have joined the queue by each mark, counting those that began in it.
  pub readonly arrived: List<Int>,
  // How many have left it by each mark, whether they were finished or discarded.
  pub readonly departed: List<Int>,
}
  claim @arrived.size == @minutes.size + 1 and @departed.size == @minutes.size + 1
  claim every mark in 0..@arrived.size {
    @arrived[mark] == @starting_backlog + @minutes[..mark].sum(minute => minute.queued)
  }
  claim every mark in 0..@departed.size {
    @departed[mark]
      == @minutes[..mark].sum(minute => minute.finished)
        + @minutes[..mark].sum(minute => minute.discarded)
  }
  claim never_falls(@arrived) and never_falls(@departed)

pub spec fn never_falls(totals: [Int]) -> Bool {
  every later in 0..totals.size {
    every earlier in 0..later { totals[earlier] <= totals[later] }
  }
}

pub fn Totals.new(starting_backlog: Backlog, minutes: [Minute]) -> Totals {
  claim result.starting_backlog == starting_backlog and result.minutes == minutes

  var arrived: List<Int> = [starting_backlog]
  var departed: List<Int> = [0]
  for at, minute in minutes {
    arrived.push(arrived[at] + minute.queued)
    departed.push(departed[at] + minute.finished + minute.discarded)
  }

  Totals { starting_backlog, minutes, arrived, departed }
}

pub fn Totals.last_mark(self) -> Size { @minutes.size }

// The vertical gap between the curves. It's never clamped, since that would hide bad counts.
pub fn Totals.backlog(self, mark: Size) -> Int {
  require mark <= @last_mark()
  claim result
    == @starting_backlog
      + @minutes[..mark].sum(minute => minute.queued)
      - @minutes[..mark].sum(minute => minute.finished)
      - @minutes[..mark].sum(minute => minute.discarded)

  @arrived[mark] - @departed[mark]
}

// Returns the runs of marks by which more jobs have left the queue than ever joined it.
pub fn Totals.inconsistent_marks(self) -> List<Span> {
  claim every mark in 0..=@last_mark() { (@backlog(mark) < 0) == result.any(run => run.has(mark)) }

  spans.runs(List.filled_by(@last_mark() + 1, mark => @backlog(mark) < 0))
}

// Returns the fewest jobs to add to the starting backlog so that the backlog is never negative.
pub fn Totals.missing_jobs(self) -> Int {
  claim result >= 0 and every mark in 0..=@last_mark() { @backlog(mark) + result >= 0 }
  claim result == 0 or any mark in 0..=@last_mark() { @backlog(mark) + result == 0 }

  var missing = 0
  for mark in 0..=@last_mark() { missing = max(missing, -@backlog(mark)) }

  missing
}
