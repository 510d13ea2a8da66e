// Splits pasted text into rows, and reads their cells.
import csv
import ../queue/totals { Count }
import ./columns { Columns }
import ./problems { Problem }
import ./stamps { Stamp }

pub data Row { line: Size, cells: List<Text> }

// `body` has the rows that give a minute's counts.
pub data Sheet { has_header: Bool, layout: Columns, body: List<Row> } where not body.is_empty()

pub fn read(text: Str) -> Sheet fails Problem { from_rows(without_margins(split_rows(text))) }

fn from_rows(rows: [Row]) -> Sheet fails Problem {
  // Only a header is taken off the top, and the columns are the ones that the top row gives.
  claim if succeeds {
    rows.size > 0
      and result.has_header == columns.is_header(rows[0].cells)
      and if columns.is_header(rows[0].cells) {
        result.layout == columns.from_header(rows[0].cells, first_filled(rows[1..]), rows[0].line)
          and result.body == rows[1..].filter(row => row.is_minute(result.layout))
      } else {
        result.layout == columns.from_first_row(rows[0].cells, rows[0].line)
          and result.body == rows.filter(row => row.is_minute(result.layout))
      }
  }

  top = rows.first() else fail Problem { line: 1, fault: :no_counts }
  has_header = columns.is_header(top.cells)
  layout = if has_header {
    columns.from_header(top.cells, first_filled(rows[1..]), top.line)
  } else {
    columns.from_first_row(top.cells, top.line)
  }

  body = rows[if has_header { 1 } else { 0 }..].filter(row => row.is_minute(layout))
  if body.is_empty() { fail Problem { line: top.line, fault: :no_counts } }
  Sheet { has_header, layout, body }
}

fn first_filled(rows: [Row]) -> [Text] {
  at = rows.find_where(row => not row.is_blank()) else return []
  rows[at].cells
}

fn split_rows(text: Str) -> List<Row> fails Problem {
  separator = csv.guess_separator(text)

  // A bare carriage return would pass for a space, so it's left for the reader to refuse.
  table: Text = if text.has(separator) or text.lines().any(line => line.trim().has('\r')) {
    text
  } else {
    spaces_to_commas(text)
  }

  read_csv(table, separator)
}

// A date and its time are one cell, unless the header has a heading for each.
fn spaces_to_commas(text: Str) -> Text {
  lines = text.lines().map(line => line.words().list().map(word => Text(word)))
  top = lines.first_where(words => not words.is_empty()) else return ""
  headings = if columns.is_header(top) { top.size } else { 0 }
  rows = lines.map(words => if words.size == headings { words } else { with_whole_times(words) })
  rows.map(cells => cells.join(",")).join("\n")
}

fn with_whole_times(words: [Text]) -> List<Text> {
  var cells = List<Text>()
  for word in words {
    if cells.last() is some(cell) and stamps.parse("{cell} {word}") is not none {
      cells[cells.size - 1] += " {word}"
    } else {
      cells.push(word)
    }
  }

  cells
}

spec fn is_trimmed(row: Row, cells: [List<u8>]) -> Bool {
  row.cells.size == cells.size and every at, cell in row.cells { cell.bytes == cells[at].trim() }
}

fn read_csv(table: Str, separator: csv.Separator) -> List<Row> fails Problem {
  // No row or cell is lost, added or moved.
  spec records = csv.table_of(csv.without_bom(table, true), separator)
  claim if succeeds {
    result.size == records.size and every at, row in result { is_trimmed(row, records[at]) }
  }

  var reader = csv.reader(table, separator)
  var rows = List<Row>()
  loop {
    // The rows so far are the first records, and the reader has the rest.
    invariant rows.size <= records.size
      and csv.table_of(reader.remaining(), separator) == records[rows.size..]
      and every at, row in rows { is_trimmed(row, records[at]) }

    has_row = reader.next() catch error { fail Problem { line: error.line, fault: :bad_quotes } }
    if not has_row { return rows }
    rows.push(Row { line: reader.line, cells: reader.row.map(cell => Text(cell.trim())) })
  }
}

fn Row.is_blank(self) -> Bool {
  claim result == every cell in @cells { cell == "" }

  @cells.all(cell => cell.is_empty())
}

// A selection from a spreadsheet often has blank rows above and below it.
fn without_margins(rows: [Row]) -> [Row] {
  spec above = rows.find_where(row => not row.is_blank()) else rows.size
  claim above + result.size <= rows.size and result == rows[above..above + result.size]
  claim every at, row in rows { above <= at < above + result.size or row.is_blank() }

  first = rows.find_where(row => not row.is_blank()) else return []
  last = rows.find_last_where(row => not row.is_blank()) else first
  rows[first..last + 1]
}

// With no times, leaving out a row of blank cells would move every later count a minute earlier.
fn Row.is_minute(self, layout: Columns) -> Bool {
  claim result or @is_blank()
  claim if @is_blank() and @cells.size == layout.width { result == (layout.time is none) }

  not @is_blank() or (layout.time is none and @cells.size == layout.width)
}

// Every time has to be written in the same form as the first.
pub fn Row.stamp(self, column: Size, first: Stamp?) -> Stamp {
  require column < @cells.size
  claim if succeeds { stamps.parse(@cells[column]) == result }
  claim if succeeds and first is some(model) { result.form == model.form }

  cell = @cells[column]
  if stamps.parse(cell) is some(stamp) and stamp.form == (first else stamp).form { return stamp }
  fail Problem { line: @line, fault: :bad_time(cell) }
}

// The number that a cell's digits spell, which is 0 if it's blank.
pub spec fn number_in(cell: [u8]) -> Int { value_of_digits(cell.filter(byte => byte != ','), 10) }

// A comma is accepted only between thousands, so that a European 1,5 isn't read as 15.
pub fn Row.count(self, column: Size) -> Count {
  require column < @cells.size
  spec written = @cells[column]
  claim if succeeds { result == number_in(written) }
  claim if succeeds {
    written == decimal_with_commas(result) or every byte in written.bytes { '0' <= byte <= '9' }
  }

  claim if written == "" { succeeds and result == 0 }
  claim every count: Count {
    if written == "{count}" { succeeds and result == count }
  }

  claim every count: Count {
    if written == decimal_with_commas(count) { succeeds and result == count }
  } by {
    decimal_without_commas(count)
  }

  cell = @cells[column]
  if cell.is_empty() { return 0 }
  number = cell.bytes.filter(byte => byte != ',').parse_digits(10) else -1
  if Count.of(number) is some(count) and (not cell.has(',') or count.with_commas() == cell) {
    return count
  }

  fail Problem { line: @line, fault: :bad_count(cell) }
}
