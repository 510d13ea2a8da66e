// Reads a pasted table into one count for each minute.
import csv
import ../queue/rates { minutes_a_day }
import ../queue/totals { Count, Minute }
import ./columns { Columns }
import ./problems { Problem, max_days }
import ./stamps { Stamp }
import ./timeline { Timeline }

// `notes` tell the person each thing that had to be assumed.
pub data Counts { minutes: List<Minute>, timeline: Timeline, notes: List<Text> = [] }
  where not minutes.is_empty()

type Row { line: Size, cells: List<Text> }
type Entry { line: Size, stamp: Stamp, minute: Minute }

pub fn parse(text: Str) -> Counts fails Problem {
  rows = without_margins(split_rows(text))
  top = rows.first() else fail Problem { line: 1, fault: :no_counts }
  has_header = columns.is_header(top.cells)
  layout = if has_header {
    columns.from_header(top.cells, top.line)
  } else {
    columns.from_first_row(top.cells, top.line)
  }

  body = rows[if has_header { 1 } else { 0 }..].filter(row => row.is_minute(layout))
  entries = read_entries(body, layout)
  first = entries.first()?.stamp else fail Problem { line: top.line, fault: :no_counts }
  minutes = fill_gaps(entries)
  Counts {
    notes: notes_on(layout, body, minutes.size - entries.size) + doubts_about(minutes),
    timeline: Timeline { first: first.minute + first.offset, is_dated: first.form == :dated },
    minutes,
  }
}

fn split_rows(text: Str) -> List<Row> fails Problem {
  separator = csv.guess_separator(text)

  // A bare carriage return would pass for a space, so it's left for the reader to refuse.
  table: Text = if text.has(separator) or text.lines().any(line => line.trim().has('\r')) {
    text
  } else {
    text.lines().map(line => line.words().list().join(",")).join("\n")
  }

  var reader = csv.reader(table, separator)
  var rows = List<Row>()
  loop {
    has_row = reader.next() catch error { fail Problem { line: error.line, fault: :bad_quotes } }
    if not has_row { return rows }
    rows.push(Row { line: reader.line, cells: reader.row.map(cell => Text(cell.trim())) })
  }
}

fn Row.is_blank(self) -> Bool { @cells.all(cell => cell.is_empty()) }

// A selection from a spreadsheet often has blank rows above and below it.
fn without_margins(rows: [Row]) -> [Row] {
  first = rows.find_where(row => not row.is_blank()) else return []
  last = rows.find_last_where(row => not row.is_blank()) else first
  rows[first..last + 1]
}

// With no times, leaving out a row of blank cells would move every later count a minute earlier.
fn Row.is_minute(self, layout: Columns) -> Bool {
  not @is_blank() or (layout.time is none and @cells.size == layout.width)
}

fn read_entries(rows: [Row], layout: Columns) -> List<Entry> {
  var entries = List<Entry>()
  for at, row in rows {
    if row.cells.size != layout.width {
      fail Problem { line: row.line, fault: :wrong_width(row.cells.size, layout.width) }
    }

    stamp = match layout.time {
      some(column) => row.stamp(column, entries.first()?.stamp)
      none => Stamp { form: :minute_number, minute: at }
    }

    minute = Minute {
      queued: row.count(layout.queued),
      finished: row.count(layout.finished),
      discarded: if layout.discarded is some(column) { row.count(column) } else { 0 },
    }

    entries.push(Entry { line: row.line, stamp, minute })
  }

  entries
}

// Every time has to be written in the same form as the first.
fn Row.stamp(self, column: Size, first: Stamp?) -> Stamp {
  cell = @cells[column]
  if stamps.parse(cell) is some(stamp) and stamp.form == (first else stamp).form { return stamp }
  fail Problem { line: @line, fault: :bad_time(cell) }
}

// A comma is accepted only between thousands, so that a European 1,5 isn't read as 15.
fn Row.count(self, column: Size) -> Count {
  cell = @cells[column]
  if cell.is_empty() { return 0 }
  number = cell.replace(",", "").parse_digits(10) else -1
  if Count.of(number) is some(count) and (not cell.has(',') or count.with_commas() == cell) {
    return count
  }

  fail Problem { line: @line, fault: :bad_count(cell) }
}

// A query that groups by minute leaves out the minutes in which nothing happened. But if no two
// lines are a minute apart, they're coarser counts, and would look like bursts with stalls between.
fn fill_gaps(entries: [Entry]) -> List<Minute> {
  var minutes: List<Minute> = [entries[0].minute]
  var least_step = Int.max_value()
  for at in 1..entries.size {
    entry = entries[at]
    step = entry.stamp.minutes_since(entries[at - 1].stamp)
    if step < 1 { fail Problem { line: entry.line, fault: :out_of_order } }
    if minutes.size + step > max_days * minutes_a_day {
      fail Problem { line: entry.line, fault: :too_long }
    }

    minutes.grow_by(step - 1, Minute {})
    minutes.push(entry.minute)
    least_step = min(least_step, step)
  }

  if entries.size > 1 and least_step > 1 {
    fail Problem { line: entries[1].line, fault: :not_every_minute(least_step) }
  }

  minutes
}

fn notes_on(layout: Columns, rows: [Row], missing: Int) -> List<Text> {
  counted = [some(layout.queued), some(layout.finished), layout.discarded].filter_map(it => it)
  blanks = rows.sum(row => counted.count(column => row.cells[column].is_empty()))
  var notes = List<Text>()
  if layout.time is none {
    notes.push("There's no time column, so the first line is called 00:00.")
  }

  if layout.discarded is none {
    notes.push("There's no discarded column, so none are counted.")
  }

  if not layout.ignored.is_empty() { notes.push("Ignored: {layout.ignored.join(", ")}.") }
  if missing > 0 {
    notes.push("Counted {missing.with_noun("missing minute", "missing minutes")} as idle.")
  }

  if blanks > 0 {
    notes.push("Counted {blanks.with_noun("blank cell", "blank cells")} as 0.")
  }

  notes
}

// Many dashboards export counters that only ever rise, and those would be added up twice over.
fn doubts_about(minutes: [Minute]) -> List<Text> {
  rises = List.filled_by(minutes.size - 1, at => minutes[at + 1].queued - minutes[at].queued)
  if rises.any(rise => rise < 0) or rises.count(rise => rise > 0) < 10 { return [] }
  ["The queued counts never fall. If they're running totals, paste each minute's increase instead."]
}
