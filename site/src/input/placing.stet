// Puts each row's counts in its own minute.
import ../queue/totals { Minute }
import ../units { minutes_a_day }
import ./columns { Columns }
import ./problems { Problem, max_days }
import ./sheet { Row, number_in }
import ./stamps { Stamp, minutes_between }

// How many minutes running have to lack a line to make a hole.
pub const least_hole = 5

pub data Entry { line: Size, stamp: Stamp, minute: Minute }

// Whether the minute has the numbers that are in the row's columns.
pub spec fn has_counts_of(minute: Minute, row: Row, layout: Columns) -> Bool {
  opaque
  row.cells.size == layout.width
    and not minute.is_in_hole
    and minute.queued == number_in(row.cells[layout.queued])
    and minute.finished == number_in(row.cells[layout.finished])
    and minute.discarded
      == (if layout.discarded is some(at) { number_in(row.cells[at]) } else { 0 })
}

// With no time column, each row is a minute after the one above.
pub spec fn has_time_of(stamp: Stamp, row: Row, index: Int, layout: Columns) -> Bool {
  opaque
  column = layout.time else return stamp.form == :minute_number and stamp.minute == index
  column < row.cells.size and stamps.parse(row.cells[column]) == stamp
}

pub spec fn are_entries_for(entries: [Entry], rows: [Row], layout: Columns) -> Bool {
  entries.size == rows.size and every at, entry in entries {
    has_counts_of(entry.minute, rows[at], layout)
      and has_time_of(entry.stamp, rows[at], at, layout)
      and entry.stamp.form == entries[0].stamp.form
  }
}

pub fn read_entries(rows: [Row], layout: Columns) -> List<Entry> {
  claim if succeeds { are_entries_for(result, rows, layout) }

  var entries = List<Entry>()
  for at, row in rows {
    invariant are_entries_for(entries, rows[..at], layout)

    if row.cells.size != layout.width {
      fail Problem { line: row.line, fault: :wrong_width(row.cells.size, layout.width) }
    }

    stamp = match layout.time {
      some(column) => row.stamp(column, entries.first()?.stamp)
      none => Stamp { form: :minute_number, minute: at }
    }

    minute = Minute {
      queued: row.count(layout.queued),
      finished: row.count(layout.finished),
      discarded: if layout.discarded is some(column) { row.count(column) } else { 0 },
    }

    entries.push(Entry { line: row.line, stamp, minute })
  }

  entries
}

// How many minutes the entry at this index comes after the first.
pub spec fn place(entries: [Entry], at: Int) -> Int {
  decreases at

  if at <= 0 or at >= entries.size { return 0 }
  place(entries, at - 1) + minutes_between(entries[at - 1].stamp, entries[at].stamp)
}

// A row's counts are shown at the time that's written on it, however many rows are above.
pub proof fn places_match_times(entries: [Entry], at: Size) {
  require at < entries.size and every entry in entries { entry.stamp.form == entries[0].stamp.form }

  spec drift = entries[0].stamp.minute + place(entries, at) - entries[at].stamp.minute
  claim if entries[0].stamp.form == :time_of_day { drift % 1440 == 0 } else { drift == 0 }

  if at > 0 { places_match_times(entries, at - 1) }
}

// Whether each entry is in its own minute, in order, with only empty minutes between. Those are a
// hole exactly where five or more run together.
pub spec fn is_laid_out(minutes: [Minute], entries: [Entry], count: Int) -> Bool {
  0 < count <= entries.size
    and minutes.size == place(entries, count - 1) + 1
    and (every at in 0..count {
      0 <= place(entries, at) < minutes.size and minutes[place(entries, at)] == entries[at].minute
    })
    and every at in 1..count {
      place(entries, at - 1) < place(entries, at) and every gap, minute in minutes {
        if place(entries, at - 1) < gap < place(entries, at) {
          minute == Minute { is_in_hole: step_to(entries, at) - 1 >= 5 }
        }
      }
    }
}

// Whether the entries are in order, fit in 62 days, and have a step of just one minute.
spec fn is_by_the_minute(entries: [Entry]) -> Bool {
  (every at in 1..entries.size { is_in_order(entries, at) and place(entries, at) < 62 * 1440 })
    and (entries.size == 1 or any at in 1..entries.size { step_to(entries, at) == 1 })
}

// A time of day is known to be in order only if it's within 12 hours of the one above.
spec fn is_in_order(entries: [Entry], at: Size) -> Bool {
  require at < entries.size

  step_to(entries, at) >= 1
    and (entries[at].stamp.form != :time_of_day or step_to(entries, at) <= 12 * 60)
}

spec fn step_to(entries: [Entry], at: Int) -> Int { place(entries, at) - place(entries, at - 1) }

// A query that groups by minute leaves out the minutes in which nothing happened. But if no two
// lines are a minute apart, they're coarser counts, and would look like spikes with nothing
// between.
pub fn fill_gaps(entries: [Entry]) -> List<Minute> {
  require not entries.is_empty()
  claim succeeds == is_by_the_minute(entries)
  claim if succeeds { is_laid_out(result, entries, entries.size) }

  // No job is lost or made up.
  claim if succeeds {
    result.sum(it => it.queued) == entries.sum(it => it.minute.queued)
  }

  claim if succeeds {
    result.sum(it => it.finished) == entries.sum(it => it.minute.finished)
  }

  claim if succeeds {
    result.sum(it => it.discarded) == entries.sum(it => it.minute.discarded)
  }

  var minutes: List<Minute> = [entries[0].minute]
  var least_step = Int.max_value()
  for at in 1..entries.size {
    invariant is_laid_out(minutes, entries, at)
    invariant every done in 1..at {
      is_in_order(entries, done) and place(entries, done) < 62 * 1440
    }

    invariant least_step >= 1
      and (least_step == 1) == any done in 1..at { step_to(entries, done) == 1 }
    invariant minutes.sum(it => it.queued) == entries[..at].sum(it => it.minute.queued)
    invariant minutes.sum(it => it.finished) == entries[..at].sum(it => it.minute.finished)
    invariant minutes.sum(it => it.discarded) == entries[..at].sum(it => it.minute.discarded)

    entry = entries[at]
    step = entry.stamp.minutes_since(entries[at - 1].stamp)
    if step < 1 { fail Problem { line: entry.line, fault: :out_of_order } }
    if entry.stamp.form == :time_of_day and step > minutes_a_day / 2 {
      fail Problem { line: entry.line, fault: :long_jump }
    }

    if minutes.size + step > max_days * minutes_a_day {
      fail Problem { line: entry.line, fault: :too_long }
    }

    minutes.grow_by(step - 1, Minute { is_in_hole: step - 1 >= least_hole })
    minutes.push(entry.minute)
    least_step = min(least_step, step)
  }

  if entries.size > 1 and least_step > 1 {
    fail Problem { line: entries[1].line, fault: :not_every_minute(least_step) }
  }

  minutes
}
