// Puts each row's counts in its own minute.
import ../queue/rates { minutes_a_day }
import ../queue/totals { Minute }
import ./columns { Columns }
import ./problems { Problem, max_days }
import ./sheet { Row }
import ./stamps { Stamp }

pub data Entry { line: Size, stamp: Stamp, minute: Minute }

pub fn read_entries(rows: [Row], layout: Columns) -> List<Entry> {
  var entries = List<Entry>()
  for at, row in rows {
    if row.cells.size != layout.width {
      fail Problem { line: row.line, fault: :wrong_width(row.cells.size, layout.width) }
    }

    stamp = match layout.time {
      some(column) => row.stamp(column, entries.first()?.stamp)
      none => Stamp { form: :minute_number, minute: at }
    }

    minute = Minute {
      queued: row.count(layout.queued),
      finished: row.count(layout.finished),
      discarded: if layout.discarded is some(column) { row.count(column) } else { 0 },
    }

    entries.push(Entry { line: row.line, stamp, minute })
  }

  entries
}

// A query that groups by minute leaves out the minutes in which nothing happened. But if no two
// lines are a minute apart, they're coarser counts, and would look like bursts with stalls between.
pub fn fill_gaps(entries: [Entry]) -> List<Minute> {
  var minutes: List<Minute> = [entries[0].minute]
  var least_step = Int.max_value()
  for at in 1..entries.size {
    entry = entries[at]
    step = entry.stamp.minutes_since(entries[at - 1].stamp)
    if step < 1 { fail Problem { line: entry.line, fault: :out_of_order } }
    if minutes.size + step > max_days * minutes_a_day {
      fail Problem { line: entry.line, fault: :too_long }
    }

    minutes.grow_by(step - 1, Minute {})
    minutes.push(entry.minute)
    least_step = min(least_step, step)
  }

  if entries.size > 1 and least_step > 1 {
    fail Problem { line: entries[1].line, fault: :not_every_minute(least_step) }
  }

  minutes
}
