// Works out which column of a pasted table is which.
import ./problems { Problem }
import ./stamps

table Role  | synonyms: Str {
  queued    | "queued enqueued arrived arrivals added"
  finished  | "finished processed completed done delivered"
  discarded | "discarded dropped dead deleted purged"
  time      | "time timestamp datetime minute"
}

pub data Columns {
  width: Size,
  time: Size? = none,
  queued: Size,
  finished: Size,
  discarded: Size? = none,
  ignored: List<Text> = [],
}

// The counts are tried first, so that "queued per minute" isn't taken for the time.
fn role_of(heading: Str) -> Role? {
  letters = heading.lower_ascii().bytes.map(byte => if byte is 'a'..='z' { byte } else { ' ' })
  words = letters.words().list()
  Role.all.first_where(role => role.synonyms.bytes.words().list().any(word => words.has(word)))
}

pub fn is_header(row: [Text]) -> Bool {
  row.any(cell => role_of(cell) is not none)
    or row.all(cell => not cell.bytes.any(byte => byte.is_digit()))
}

pub fn from_header(row: [Text], line: Size) -> Columns {
  roles = row.map(heading => role_of(heading))
  for role in Role.all {
    if roles.count(other => other == role) > 1 {
      fail Problem { line, fault: :repeated_column(role.name) }
    }
  }

  Columns {
    width: row.size,
    time: roles.find(:time),
    queued: roles.find(:queued) else fail Problem { line, fault: :no_column("queued") },
    finished: roles.find(:finished) else fail Problem { line, fault: :no_column("finished") },
    discarded: roles.find(:discarded),
    ignored: row.filter(heading => not heading.is_empty() and role_of(heading) is none),
  }
}

// With no header, the order is time, queued, finished and discarded, and either end is optional.
pub fn from_first_row(row: [Text], line: Size) -> Columns {
  width = row.size
  starts_with_time = row[0].has(':') or stamps.parse(row[0])?.form == :dated
  match width {
    2 if not starts_with_time => Columns { width, queued: 0, finished: 1 }
    3 if not starts_with_time => Columns { width, queued: 0, finished: 1, discarded: 2 }
    3 => Columns { width, time: 0, queued: 1, finished: 2 }
    4 => Columns { width, time: 0, queued: 1, finished: 2, discarded: 3 }
    else => fail Problem { line, fault: :unknown_layout }
  }
}
