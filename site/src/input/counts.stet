// Reads a pasted table into one count for each minute.
import ../queue/totals { Minute }
import ./columns { Columns }
import ./placing { fill_gaps, read_entries }
import ./problems { Problem }
import ./sheet { Row, split_rows, without_margins }
import ./timeline { Timeline }

// `notes` tell the person each thing that had to be assumed.
pub data Counts { minutes: List<Minute>, timeline: Timeline, notes: List<Text> = [] }
  where not minutes.is_empty()

pub fn parse(text: Str) -> Counts fails Problem {
  rows = without_margins(split_rows(text))
  top = rows.first() else fail Problem { line: 1, fault: :no_counts }
  has_header = columns.is_header(top.cells)
  layout = if has_header {
    columns.from_header(top.cells, top.line)
  } else {
    columns.from_first_row(top.cells, top.line)
  }

  body = rows[if has_header { 1 } else { 0 }..].filter(row => row.is_minute(layout))
  entries = read_entries(body, layout)
  first = entries.first()?.stamp else fail Problem { line: top.line, fault: :no_counts }
  minutes = fill_gaps(entries)
  Counts {
    notes: notes_on(layout, body, minutes.size - entries.size) + doubts_about(minutes),
    timeline: Timeline { first: first.minute + first.offset, is_dated: first.form == :dated },
    minutes,
  }
}

fn notes_on(layout: Columns, rows: [Row], missing: Int) -> List<Text> {
  counted = [some(layout.queued), some(layout.finished), layout.discarded].filter_map(it => it)
  blanks = rows.sum(row => counted.count(column => row.cells[column].is_empty()))
  var notes = List<Text>()
  if layout.time is none {
    notes.push("There's no time column, so the first line is called 00:00.")
  }

  if layout.discarded is none {
    notes.push("There's no discarded column, so none are counted.")
  }

  if not layout.ignored.is_empty() { notes.push("Ignored: {layout.ignored.join(", ")}.") }
  if missing > 0 {
    notes.push("Counted {missing.with_noun("missing minute", "missing minutes")} as idle.")
  }

  if blanks > 0 {
    notes.push("Counted {blanks.with_noun("blank cell", "blank cells")} as 0.")
  }

  notes
}

// Many dashboards export counters that only ever rise, and those would be added up twice over.
fn doubts_about(minutes: [Minute]) -> List<Text> {
  rises = List.filled_by(minutes.size - 1, at => minutes[at + 1].queued - minutes[at].queued)
  if rises.any(rise => rise < 0) or rises.count(rise => rise > 0) < 10 { return [] }
  ["The queued counts never fall. If they're running totals, paste each minute's increase instead."]
}
