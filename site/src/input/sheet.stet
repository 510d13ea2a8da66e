// Splits pasted text into rows, and reads their cells.
import csv
import ../queue/totals { Count }
import ./columns { Columns }
import ./problems { Problem }
import ./stamps { Stamp }

pub data Row { line: Size, cells: List<Text> }

pub fn split_rows(text: Str) -> List<Row> fails Problem {
  separator = csv.guess_separator(text)

  // A bare carriage return would pass for a space, so it's left for the reader to refuse.
  table: Text = if text.has(separator) or text.lines().any(line => line.trim().has('\r')) {
    text
  } else {
    text.lines().map(line => line.words().list().join(",")).join("\n")
  }

  var reader = csv.reader(table, separator)
  var rows = List<Row>()
  loop {
    has_row = reader.next() catch error { fail Problem { line: error.line, fault: :bad_quotes } }
    if not has_row { return rows }
    rows.push(Row { line: reader.line, cells: reader.row.map(cell => Text(cell.trim())) })
  }
}

pub fn Row.is_blank(self) -> Bool { @cells.all(cell => cell.is_empty()) }

// A selection from a spreadsheet often has blank rows above and below it.
pub fn without_margins(rows: [Row]) -> [Row] {
  first = rows.find_where(row => not row.is_blank()) else return []
  last = rows.find_last_where(row => not row.is_blank()) else first
  rows[first..last + 1]
}

// With no times, leaving out a row of blank cells would move every later count a minute earlier.
pub fn Row.is_minute(self, layout: Columns) -> Bool {
  not @is_blank() or (layout.time is none and @cells.size == layout.width)
}

// Every time has to be written in the same form as the first.
pub fn Row.stamp(self, column: Size, first: Stamp?) -> Stamp {
  cell = @cells[column]
  if stamps.parse(cell) is some(stamp) and stamp.form == (first else stamp).form { return stamp }
  fail Problem { line: @line, fault: :bad_time(cell) }
}

// A comma is accepted only between thousands, so that a European 1,5 isn't read as 15.
pub fn Row.count(self, column: Size) -> Count {
  cell = @cells[column]
  if cell.is_empty() { return 0 }
  number = cell.replace(",", "").parse_digits(10) else -1
  if Count.of(number) is some(count) and (not cell.has(',') or count.with_commas() == cell) {
    return count
  }

  fail Problem { line: @line, fault: :bad_count(cell) }
}
