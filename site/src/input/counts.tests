import random
import ../queue/helpers { hole, steady }

// A minute that has a line of its own.
type Line = Minute where not it.is_in_hole

fn complaint(text: Str) -> Text {
  _ = parse(text) catch problem { return problem.message() }
  "none"
}

test "the usual ways of writing a table all read the same" {
  text = each(
    "1200,2,3\n4,5,6",
    "  1200   2 3\n\n4 5 6\n",
    "1200 2 3\r\r\n4 5 6\r",
    "1,200\t2\t3\r\n4\t5\t6\r\n\t\t\r\n",
    "23:59;1200;2;3\n00:00;4;5;6",
    "\u{feff}Dead,Jobs processed,enqueued_per_minute\n3,2,\"1,200\"\n6,5,4",
    "minute | queued | finished | discarded\n7 | 1200 | 2 | 3\n8 | 4 | 5 | 6",
  )
  expect parse(text).minutes == steady(1, 1200, 2, discarded: 3) + steady(1, 4, 5, discarded: 6)
}

test "a date and its time stay together when spaces separate the columns" {
  counts = parse("2027-01-05 14:00 310 308 2\n2027-01-05 14:01 1250 470 0")
  expect counts.minutes == steady(1, 310, 308, discarded: 2) + steady(1, 1250, 470)
  expect counts.timeline.moment(0) == "Tue 5 Jan, 14:00"
}

test "a date and its time stay apart if each has a heading" {
  expect parse("day time queued finished\n2027-01-05 14:00 3 2").minutes == steady(1, 3, 2)
}

test "times keep the first line's clock, even when the clocks go back" {
  counts = parse("2026-10-25 02:59+02,1,1,0\n2026-10-25 02:00+01,2,2,0")
  expect counts.minutes.size == 2 and counts.notes.is_empty()
  expect counts.timeline.moment(1) == "Sun 25 Oct, 03:00"
}

test "everything that's assumed gets a note" {
  counts = parse("time,queued,finished,failed\n9:00,5,,1\n9:01,1,1,1\n9:04,0,5,1")
  expect counts.minutes == steady(1, 5, 0) + steady(1, 1, 1) + steady(2, 0, 0) + steady(1, 0, 5)
  expect counts.notes == [
    "There's no discarded column, so none are counted.",
    "Ignored: failed.",
    "Counted 2 missing minutes as idle.",
    "Counted 1 blank cell as 0.",
  ]
}

test "five missing minutes are a hole, but four are idle, and so are blank cells" {
  counts = parse("9:00,1,1,0\n9:01,1,1,0\n9:06,1,1,0\n9:12,1,1,0")
  line = steady(1, 1, 1)
  expect counts.minutes == line + line + steady(4, 0, 0) + line + hole(5) + line
  expect counts.notes == [
    "Counted 4 missing minutes as idle.",
    "Counted 5 missing minutes as 0, in holes of 5 or more. They may not have been idle.",
  ]
  expect parse(List.filled_by(6, at => "9:0{at},,,").join("\n")).minutes == steady(6, 0, 0)
}

test "the hour that clocks skip in spring is a hole, unless the times have an offset" {
  before = "2027-03-28 01:58+01,1,1\n2027-03-28 01:59+01,1,1\n"
  expect parse("{before}2027-03-28 03:00+02,1,1").minutes == steady(3, 1, 1)
  expect parse("{before.replace("+01", "")}2027-03-28 03:00,1,1").minutes
    == steady(2, 1, 1) + hole(60) + steady(1, 1, 1)
}

test "with no times, a line of blank cells keeps its minute" {
  counts = parse(each("9,1\n,\n3,4", "\t\nqueued\tdone\n9\t1\n \n\t\n3\t4\n\t\n"))
  expect counts.minutes == steady(1, 9, 1) + steady(1, 0, 0) + steady(1, 3, 4)
  expect counts.notes.last() == "Counted 2 blank cells as 0."
}

test "with times, a line of blank cells is only a spacer" {
  expect parse("9:00,9,1\n,,\n9:01,3,4").minutes == steady(1, 9, 1) + steady(1, 3, 4)
}

test "lines that end in a bare carriage return aren't run together" {
  expect parse(each("1 2\r4 5", "1,2\r4,5")) fails Problem { line: 1, fault: :bad_quotes }
}

test "a mistake is reported with its line" {
  expect complaint("1,2,3\n\n4,-5,6") == "Line 3: “-5” isn't a whole number from 0 to a billion."
  expect complaint("1,2,3\n4,5") == "Line 2: expected 3 columns, but found 2."
  expect complaint("time,queued,oops\n1,2,3") == "Line 1: no column is called “finished”."
  expect parse("1\t2\n1,5\t2") fails Problem { line: 2, fault: :bad_count("1,5") }
  expect parse("1,1000000001") fails Problem { line: 1, fault: :bad_count(_) }
  expect parse("queued,done,finished") fails Problem {
    line: 1,
    fault: :repeated_column("finished"),
  }

  expect parse("1,2\n\"3,4") fails Problem { line: 2, fault: :bad_quotes }
  expect parse("1,2,3,4,5") fails Problem { line: 1, fault: :unknown_layout }
  expect parse(" \n") fails Problem { fault: :no_counts, .. }
  expect parse("queued,finished") fails Problem { fault: :no_counts, .. }
}

test "times have to rise a minute at a time, and not run on too long" {
  expect parse("9:00,1,1\n9:00,1,1") fails Problem { line: 2, fault: :out_of_order }
  expect parse("9:01,1,1\n9:00,1,1") fails Problem { line: 2, fault: :out_of_order }
  expect parse("9:00,1,1\n541,1,1") fails Problem { line: 2, fault: :bad_time("541") }
  expect parse("9:00,1,1\n9:05,1,1\n9:10,1,1") fails Problem {
    line: 2,
    fault: :not_every_minute(5),
  }

  expect parse("0,1,1,0\n1,1,1,0\n89280,1,1,0") fails Problem { line: 3, fault: :too_long }
  expect parse("0,1,1,0\n1,1,1,0\n89279,1,1,0").minutes.size == 89_280
}

fn timed(times: [Str]) -> Text { times.map(time => "{time},1,1,0").join("\n") }

test "two lines that are swapped at midnight are refused" {
  expect complaint(timed(["23:57", "23:58", "00:00", "23:59", "00:01"]))
    == "Line 4: this time is over 12 hours after the one above, "
      + "so it's either out of order or needs a date, like 2027-01-05 14:05."
  expect parse(timed(["0:00", "0:01", "23:59"])) fails Problem { line: 3, fault: :long_jump }
}

test "a time of day can go forward by 12 hours, and other times by more" {
  expect parse(timed(["08:00", "08:01", "20:01"])).minutes.size == 722
  expect parse(timed(["08:00", "08:01", "20:02"])) fails Problem { line: 3, fault: :long_jump }
  form = each(1, 2, 3)
  times = [0, 1, 722].map(at => written_time(form, at))
  expect parse(timed([times[0], times[1], times[2]])).minutes.size == 723
}

test "no two lines near midnight can be swapped without being refused" {
  (form, first, second) = (each(0..4), each(0..6), each(0..6))
  var lines = List.filled_by(6, at => "{written_time(form, at)},1,1,0")
  lines.swap(first, second)
  expect (complaint(lines.join("\n")) == "none") == (first == second)
}

test "any counts read back as they were written" (first: Line, rest: List<Line>) {
  var minutes: List<Minute> = [first] + rest
  is_numbered = each(false, true)
  if is_numbered {
    for at in 0..minutes.size { minutes[at].queued = at }
  }

  separator = each(",", "\t", ";", " ")
  lines = minutes.map(it => "{it.queued}{separator}{it.finished}{separator}{it.discarded}")
  counts_up =
    minutes.map(it => it.queued) == List.filled_by(minutes.size, at => minutes[0].queued + at)
  if minutes.size >= 3 and counts_up {
    expect parse(lines.join("\n")) fails Problem { line: 1, fault: :needs_header }
  } else {
    expect parse(lines.join("\n")).minutes == minutes
  }
}

fn jobs_queued(text: Str) -> Int { parse(text).minutes.sum(minute => minute.queued) }

test "three plain numbers need a header if the first counts the lines" {
  lines = "500,100,100\n501,100,100\n502,100,100"
  expect complaint(lines)
    == "Line 1: the first number goes up by one on every line, so it could be the minute or the "
      + "jobs queued. Add a header, separated as your lines are: "
      + "“minute,queued,finished” or “queued,finished,discarded”."
  expect jobs_queued("minute,queued,finished\n{lines}") == 300
  expect jobs_queued("queued,finished,discarded\n{lines}") == 1503
  expect parse("\n0 9 8\n\n1 7 6\n2 5 4") fails Problem { line: 2, fault: :needs_header }
  expect parse("0,9,8\n1,,6\n2,5,4") fails Problem { line: 1, fault: :needs_header }
}

test "other tables whose first count rises need no header" {
  expect jobs_queued("500,100,100\n501,100,100\n503,100,100") == 1504
  expect jobs_queued("499,100,100\n501,100,100\n502,100,100\n503,100,100") == 2005
  expect jobs_queued("500,100,100\n501,100,100") == 1001
  expect jobs_queued("500,100\n501,100\n502,100") == 1503
  expect jobs_queued("9:00,500,100\n9:01,501,100\n9:02,502,100") == 1503
  expect jobs_queued("7,500,100,0\n8,501,100,0\n9,502,100,0") == 1503
}

type Gap = Int where 0 <= it <= 7

// Writes the time that's `at` minutes after 23:58, in one of four forms.
fn written_time(form: Int, at: Int) -> Text {
  minute = 23 * 60 + 58 + at
  of_day = "{minute / 60 % 24}:{(minute % 60).zero_pad(2)}"
  match form {
    0 => of_day
    1 => "2027-01-{(5 + minute / 1440).zero_pad(2)} {of_day}"
    2 => "{1_799_107_200 + minute * 60}"
    else => "{minute}"
  }
}

fn written_count(count: Int) -> Text {
  if count == 0 { "" } else { "\"{count.with_commas()}\"" }
}

test "a table with times, gaps, blanks and shuffled columns reads back" (
  first: Line,
  second: Line,
  rest: List<(Gap, Line)>,
  seed: u16,
) {
  var rng = random.new(seed)
  var order: List<Size> = [0, 1, 2, 3, 4]
  rng.shuffle(edit order)
  separator = [",", "\t", ";", "|"][rng.below(4)]
  form = rng.below(4)

  // Only minute numbers need a heading to tell them from counts.
  heading = if form == 3 {
    "time"
  } else {
    ["time", "date", "created_at", "Zeit", ""][rng.below(5)]
  }

  var rows: List<List<Text>> = [[heading, "queued", "finished", "discarded", "retries"]]
  var expected = List<Minute>()
  for (gap, minute) in [(Gap(0), first), (Gap(0), second)] + rest {
    expected.extend(if gap < 5 { steady(gap, 0, 0) } else { hole(gap) })
    counts = [minute.queued, minute.finished, minute.discarded, 7].map(it => written_count(it))
    rows.push([written_time(form, expected.size)] + counts)
    expected.push(minute)
  }

  found = parse(rows.map(row => order.map(at => row[at]).join(separator)).join("\n"))
  expect found.minutes == expected and found.notes.has("Ignored: retries.")
  expect found.timeline.moment(2) == if form is 1 | 2 { "Wed 6 Jan, 00:00" } else { "Day 2, 00:00" }
}

test "a line reads the same with spaces as with commas, however its time is written" (
  minute: Minute,
) {
  written = each(
    "14:05",
    "1799157900",
    "2027-01-05T14:05Z",
    "2027-01-05 14:05",
    "2027-01-05 14:05:59.250 UTC",
    "2027-01-05 19:50:00 +0545",
    "2027-01-05T10:35 -03:30",
  )
  counts = [minute.queued, minute.finished, minute.discarded].map(count => "{count}")
  (header, cells) = each(
    ("", [written] + counts),
    ("", [written] + counts[..2]),
    ("queued,finished,discarded,time\n", counts + [written]),
  )
  text = header + cells.join(",")
  expect parse(text.replace(",", each(" ", "   "))) == parse(text)
}

test "each heading means what it says" {
  queued = each("queued", "Enqueued", "arrived", "arrivals", "added")
  finished = each("finished", "processed", "completed", "DONE", "delivered")
  discarded = each("discarded", "dropped", "dead", "deleted", "purged")
  expect parse("{discarded},{queued},{finished}\n3,1,2").minutes == steady(1, 1, 2, discarded: 3)
}

test "a column of times is found by any of its headings" {
  heading = each("time", "Timestamp", "datetime", "minute")
  expect parse("{heading},queued,finished\n7,1,2").timeline.first == 7
}

test "times aren't ignored because their heading is unknown or blank" {
  top = "{each("date", "")},queued,finished\n2027-01-05 14:00,1,2\n"
  expect parse("{top}2027-01-05 13:59,3,4") fails Problem { line: 3, fault: :out_of_order }
  expect parse("{top}2027-01-05 15:00,3,4") fails Problem { fault: :not_every_minute(60), .. }
  counts = parse("{top}2027-01-05 14:01,3,4\n2027-01-05 14:09,5,6")
  expect (counts.timeline.moment(0), counts.minutes.size) == ("Tue 5 Jan, 14:00", 10)
}

test "a heading that means the time wins over a column that only looks like it" {
  counts = parse("exported,minute,queued,finished\n9:00,7,1,2\n9:00,8,3,4")
  expect counts.timeline.first == 7 and counts.notes.last() == "Ignored: exported."
}

test "a Unix time isn't taken for a count, even with no header and no discards" {
  expect parse("1799157900,1,2\n1799157960,3,4").minutes == steady(1, 1, 2) + steady(1, 3, 4)
}

test "a first line with a blank cell isn't taken for a header" {
  expect parse("5,,1\n3,4,0").minutes == steady(1, 5, 0, discarded: 1) + steady(1, 3, 4)
}

test "a table that could be read two ways gets a note on how it was read" {
  expect parse("0,10,9\n1,10,9").notes
    == ["There's no time column, so the first line is called 00:00."]
}

test "no text makes the reader panic" (text: Text) {
  _ = complaint(text)
  _ = complaint("{text},1,1,1")
  _ = complaint("2027-01-05 14:05{text},1,1,1")
}

test "the largest count isn't taken for a Unix time" {
  expect parse("1000000000,2,3").minutes == steady(1, 1_000_000_000, 2, discarded: 3)
}

test "running totals are questioned, but steady counts aren't" {
  expect parse(List.filled_by(20, at => "{at},{at * 9},{at * 8},0").join("\n")).notes.size == 1
  expect parse(List.filled_by(20, at => "{at},9,8,0").join("\n")).notes.is_empty()
}

const running_totals_note = "The queued counts rise far more often than they fall. "
  + "If they're running totals, paste each minute's increase instead."

test "running totals are still questioned when a minute is missing" {
  lines = List.filled_by(20, at => "{if at < 10 { at } else { at + 1 }},{at * 9},{at * 8},0")
  expect parse(lines.join("\n")).notes.has(running_totals_note)
}

// Whether there's a warning for a table with these counts, both queued and finished.
fn is_questioned(counts: [Int]) -> Bool {
  parse(counts.map(count => "{count},{count}").join("\n")).notes
    .any(note => note.contains("running totals"))
}

test "running totals are still questioned when their counter was reset" {
  climb = List.filled_by(10, at => 100 * (at + 1))
  expect is_questioned(climb + climb)
  expect not is_questioned(climb + climb[..9] + [50])
}

test "the warning takes ten rises, and ten for each fall" {
  (rises, falls) = (each(0..=31), each(0..=3))
  counts = List.filled_by(rises + 1, at => 10 + at) + [0] + List.filled_by(falls, at => 9 - at)
  expect is_questioned(counts) == (rises >= [10, 10, 20, 30][falls])
}

type Rise = Int where 1 <= it <= 1000
type Flaw = missing_line | blank_cell

test "running totals are questioned whatever lines or cells they lack" (
  rises: List<(Rise, Flaw?)>,
) {
  var text = "", total = 0
  for at, (rise, flaw) in rises + List.filled(11, (Rise(5), none)) {
    total += rise
    if flaw == :missing_line { continue }
    text.add("{at},{if flaw == :blank_cell { "" } else { "{total}" }},{total},0\n")
  }

  expect parse(text).notes.has(running_totals_note)
}

type Uptime = List<Rise> where it.size <= 20

test "running totals are questioned however often the server restarts, if it stays up a while" (
  first: Uptime,
  later: List<(Uptime, Flaw?)>,
) {
  var text = "", at = 0
  for (rises, flaw) in [(first, none)] + later {
    // A restart can also cost the export a line or a cell.
    if flaw == :blank_cell { text.add("{at},,,0\n") }
    if flaw is not none { at += 1 }

    var total = 0
    for rise in rises + List.filled(11, Rise(5)) {
      total += rise
      text.add("{at},{total},{total},0\n")
      at += 1
    }
  }

  expect parse(text).notes.any(note => note.contains("running totals"))
}
