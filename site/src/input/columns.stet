// Works out which column of a pasted table is which.
import ./problems { Problem }
import ./stamps

table Role  | synonyms: Str {
  queued    | "queued enqueued arrived arrivals added"
  finished  | "finished processed completed done delivered"
  discarded | "discarded dropped dead deleted purged"
  time      | "time timestamp datetime minute"
}

pub type Columns {
  pub readonly width: Size,
  pub readonly time: Size? = none,
  pub readonly queued: Size,
  pub readonly finished: Size,
  pub readonly discarded: Size? = none,
  pub readonly ignored: List<Text> = [],
}
  // Every column is in the table, and none is read as two things.
  claim @queued < @width and @finished < @width and @queued != @finished
  claim if @discarded is some(at) { at < @width and at != @queued and at != @finished }
  claim if @time is some(at) {
    at < @width and at != @queued and at != @finished and @discarded != at
  }

// The counts are tried first, so that "queued per minute" isn't taken for the time.
fn role_of(heading: Str) -> Role? {
  letters = heading.lower_ascii().bytes.map(byte => if byte is 'a'..='z' { byte } else { ' ' })
  words = letters.words().list()
  Role.all.first_where(role => role.synonyms.bytes.words().list().any(word => words.has(word)))
}

pub fn is_header(row: [Text]) -> Bool {
  row.any(cell => role_of(cell) is not none)
    or row.all(cell => not cell.bytes.any(byte => byte.is_digit()))
}

// Whether a cell is plainly a time. A minute number could as well be a count.
fn is_time(cell: Str) -> Bool { stamps.parse(cell)?.form is some(:dated | :time_of_day) }

// `below` has the cells of the first line of counts.
pub fn from_header(row: [Text], below: [Text], line: Size) -> Columns {
  // A column is read as just what its heading means, so none that has a meaning is left out.
  claim if succeeds { result.width == row.size }
  claim if succeeds {
    every at, heading in row {
      (result.queued == at) == (role_of(heading) == :queued)
        and (result.finished == at) == (role_of(heading) == :finished)
        and (result.discarded == at) == (role_of(heading) == :discarded)
        and (role_of(heading) != :time or result.time == at)
    }
  }

  // Times go by too many names to list, so they're also known by how they look.
  spec has_unnamed_times = any at, cell in below {
    at < row.size and role_of(row[at]) is none and is_time(cell)
  }

  claim if succeeds and has_unnamed_times { result.time is not none }
  claim if succeeds and result.time is some(at) {
    role_of(row[at]) == :time or (at < below.size and is_time(below[at]))
  }

  roles = row.map(heading => role_of(heading))
  for role in Role.all {
    if roles.count(other => other == role) > 1 {
      fail Problem { line, fault: :repeated_column(role.name) }
    }
  }

  prove every at, role in roles {
    if role is some(known) { roles.find(known) == at }
  } by {
    if role is some(known) { only_one_is_found(roles, known, at) }
  }

  unnamed = List.filled_by(row.size, at => at).filter(at => roles[at] is none)
  unnamed_time = unnamed.first_where(at => at < below.size and is_time(below[at]))
  time = if roles.has(:time) { roles.find(:time) } else { unnamed_time }
  Columns {
    width: row.size,
    time,
    queued: roles.find(:queued) else fail Problem { line, fault: :no_column("queued") },
    finished: roles.find(:finished) else fail Problem { line, fault: :no_column("finished") },
    discarded: roles.find(:discarded),
    ignored: unnamed.filter(at => time != at and not row[at].is_empty()).map(at => row[at]),
  }
}

proof fn only_one_is_found(roles: [Role?], role: Role, at: Size) {
  require at < roles.size and roles[at] == role and roles.count(other => other == role) <= 1
  claim roles.find(role) == at
}

// With no header, the order is time, queued, finished and discarded, and either end is optional.
pub fn from_first_row(row: [Text], line: Size) -> Columns {
  claim if row.size is 3 | 4 { succeeds }
  claim if succeeds {
    result.width == row.size
      and (if result.time is some(at) {
        at == 0 and result.queued == 1
      } else {
        result.queued == 0
      })
      and result.finished == result.queued + 1
      and row.size == result.finished + (if result.discarded is none { 1 } else { 2 })
  }

  width = row.size
  starts_with_time = row[0].has(':') or is_time(row[0])
  match width {
    2 if not starts_with_time => Columns { width, queued: 0, finished: 1 }
    3 if not starts_with_time => Columns { width, queued: 0, finished: 1, discarded: 2 }
    3 => Columns { width, time: 0, queued: 1, finished: 2 }
    4 => Columns { width, time: 0, queued: 1, finished: 2, discarded: 3 }
    else => fail Problem { line, fault: :unknown_layout }
  }
}
