// Reads a pasted table into one count for each minute.
import ../queue/totals { Minute }
import ./columns { Columns }
import ./placing { Entry, are_entries_for, fill_gaps, is_laid_out, least_hole, read_entries }
import ./problems { Problem }
import ./sheet { Row, Sheet, number_in }
import ./timeline { Timeline }

// `notes` tell the person each thing that had to be assumed.
pub data Counts { minutes: List<Minute>, timeline: Timeline, notes: List<Text> = [] }
  where not minutes.is_empty()

pub fn parse(text: Str) -> Counts fails Problem {
  claim if succeeds { has_every_job(result, sheet.read(text)) }
  claim if succeeds { has_rows_in_place(result, sheet.read(text)) }
  claim if succeeds { not has_two_meanings(sheet.read(text)) }

  from_sheet(sheet.read(text))
}

// Whether the counts add up to the same totals as the sheet's columns.
pub spec fn has_every_job(counts: Counts, pasted: Sheet) -> Bool {
  counts.minutes.sum(it => it.queued) == column_total(pasted.body, pasted.layout.queued)
    and counts.minutes.sum(it => it.finished) == column_total(pasted.body, pasted.layout.finished)
    and counts.minutes.sum(it => it.discarded) == column_total(pasted.body, pasted.layout.discarded)
}

spec fn column_total(rows: [Row], column: Size?) -> Int { rows.sum(row => number_at(row, column)) }

spec fn number_at(row: Row, column: Size?) -> Int {
  if column is some(at) and at < row.cells.size { number_in(row.cells[at]) } else { 0 }
}

// Whether each row has its own minute, and the clock begins at the first row's time.
pub spec fn has_rows_in_place(counts: Counts, pasted: Sheet) -> Bool {
  read_entries(pasted.body, pasted.layout) returns entries
    and is_laid_out(counts.minutes, entries, entries.size)
    and counts.timeline.first == entries[0].stamp.minute + entries[0].stamp.offset
}

// Whether there's no header, and three plain numbers on each of three or more lines, of which the
// first goes up by one every time.
pub spec fn has_two_meanings(pasted: Sheet) -> Bool {
  not pasted.has_header
    and pasted.layout.width == 3
    and pasted.layout.time is none
    and pasted.body.size >= 3
    and every at in 1..pasted.body.size {
      number_at(pasted.body[at], pasted.layout.queued)
        == number_at(pasted.body[at - 1], pasted.layout.queued) + 1
    }
}

fn from_sheet(pasted: Sheet) -> Counts fails Problem {
  claim if succeeds { has_every_job(result, pasted) }
  claim if succeeds { has_rows_in_place(result, pasted) }
  claim if succeeds { not has_two_meanings(pasted) }

  entries = read_entries(pasted.body, pasted.layout)
  if needs_header(pasted, entries) { fail Problem { line: entries[0].line, fault: :needs_header } }

  // Each entry has its row's numbers, so each column keeps its total.
  prove every at, entry in entries {
    entry.minute.queued == number_at(pasted.body[at], pasted.layout.queued)
      and entry.minute.finished == number_at(pasted.body[at], pasted.layout.finished)
      and entry.minute.discarded == number_at(pasted.body[at], pasted.layout.discarded)
  }

  prove entries.sum(it => it.minute.queued) == column_total(pasted.body, pasted.layout.queued)
    and entries.sum(it => it.minute.finished) == column_total(pasted.body, pasted.layout.finished)
    and entries.sum(it => it.minute.discarded) == column_total(pasted.body, pasted.layout.discarded)

  first = entries[0].stamp
  minutes = fill_gaps(entries)
  Counts {
    notes: notes_on(pasted.layout, pasted.body, minutes) + doubts_about(minutes),
    timeline: Timeline { first: first.minute + first.offset, is_dated: first.form == :dated },
    minutes,
  }
}

// Three plain numbers are read as counts, but the first may be numbering the minutes.
fn needs_header(pasted: Sheet, entries: [Entry]) -> Bool {
  proved require are_entries_for(entries, pasted.body, pasted.layout)
  claim result == has_two_meanings(pasted)

  if pasted.has_header or pasted.layout.width != 3 or pasted.layout.time is not none {
    return false
  }

  for at in 1..entries.size {
    if entries[at].minute.queued != entries[at - 1].minute.queued + 1 { return false }
  }

  entries.size >= 3
}

fn notes_on(layout: Columns, rows: [Row], minutes: [Minute]) -> List<Text> {
  counted = [some(layout.queued), some(layout.finished), layout.discarded].filter_map(it => it)
  blanks = rows.sum(row => counted.count(column => row.cells[column].is_empty()))
  in_holes = minutes.count(minute => minute.is_in_hole)
  idle = minutes.size - rows.size - in_holes
  var notes = List<Text>()
  if layout.time is none {
    notes.push("There's no time column, so the first line is called 00:00.")
  }

  if layout.discarded is none {
    notes.push("There's no discarded column, so none are counted.")
  }

  if not layout.ignored.is_empty() { notes.push("Ignored: {layout.ignored.join(", ")}.") }
  if idle > 0 {
    notes.push("Counted {idle.with_noun("missing minute", "missing minutes")} as idle.")
  }

  if in_holes > 0 {
    notes.push(
      "Counted {in_holes.with_commas()} missing minutes as 0, in holes of {least_hole} or more. "
        + "They may not have been idle."
    )
  }

  if blanks > 0 {
    notes.push("Counted {blanks.with_noun("blank cell", "blank cells")} as 0.")
  }

  notes
}

// Many dashboards export counters that rise until a restart, and those would be added up twice
// over.
fn doubts_about(minutes: [Minute]) -> List<Text> {
  // A missing minute or a blank cell is read as 0, which isn't a fall.
  given = minutes.map(minute => minute.queued).filter(queued => queued > 0)
  changes = List.filled_by(max(given.size - 1, 0), at => given[at + 1] - given[at])
  rises = changes.count(change => change > 0)
  falls = changes.count(change => change < 0)
  if rises < 10 or rises < 10 * falls { return [] }
  [
    "The queued counts rise far more often than they fall. "
      + "If they're running totals, paste each minute's increase instead.",
  ]
}
