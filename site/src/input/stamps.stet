// Reads the times in a pasted table, in the forms that databases and dashboards export.
import time
import ../units { minutes_a_day }

pub type Form = dated | time_of_day | minute_number

// A dated `minute` counts from 1970 in UTC, and `offset` is how far its clock was ahead of that.
pub data Stamp { form: Form, minute: Int, offset: Int = 0 }

// A bare number is a Unix time if it's between the years 2004 and 2286. No count is that large.
const first_unix_second = 1_100_000_000
const last_unix_second = 9_999_999_999

pub fn parse(text: Str) -> Stamp? {
  if text.parse_digits(10) is some(number) { return from_number(number) }
  if minute_of_day(text) is some(minute) { return Stamp { form: :time_of_day, minute } }
  parse_dated(text)
}

fn from_number(number: Int) -> Stamp? {
  if number < first_unix_second { return Stamp { form: :minute_number, minute: number } }
  seconds = if number > last_unix_second { number / 1000 } else { number }
  if seconds < first_unix_second or seconds > last_unix_second { return none }
  Stamp { form: :dated, minute: seconds / 60 }
}

// Reads 9:05, 09:05:30 or 09:05:30.250, and drops the seconds.
fn minute_of_day(text: Str) -> Int? {
  padded: Text = if text.find(':') == 1 { "0{text}" } else { text }
  of_day = try time.TimeOfDay.parse(padded)
  of_day.hour * 60 + of_day.minute
}

fn parse_dated(text: Str) -> Stamp? {
  (day, some(rest)) = text.cut(if text.find('T') == 10 { 'T' } else { ' ' }) else return none
  date = try time.Date.parse(day)
  zone_at = rest.bytes.find_where(byte => byte is 'Z' | '+' | '-' | ' ') else rest.size
  minute = date.day_number() * minutes_a_day + try minute_of_day(try rest.slice(0, zone_at))
  offset = try parse_offset((try rest.slice(zone_at, rest.size)).trim())
  if minute < 0 or minute * 60 > last_unix_second { return none }
  Stamp { form: :dated, minute: minute - offset, offset }
}

// Reads +01, +0100 or +01:00 as minutes.
fn parse_offset(text: Str) -> Int? {
  if text is "" | "Z" | "UTC" { return 0 }
  digits = (text.strip_prefix("+") else try text.strip_prefix("-")).replace(":", "")
  if digits.size is not (2 | 4) { return none }
  number = try digits.pad_end(4, fill: '0').parse_digits(10)
  minutes = number / 100 * 60 + number % 100
  if text.starts_with("-") { -minutes } else { minutes }
}

// A time of day that goes back by more than 12 hours has passed midnight.
pub spec fn minutes_between(earlier: Stamp, later: Stamp) -> Int {
  is_next_day = later.form == :time_of_day and earlier.minute - later.minute > 12 * 60
  later.minute + (if is_next_day { 24 * 60 } else { 0 }) - earlier.minute
}

pub fn Stamp.minutes_since(self, earlier: Stamp) -> Int {
  claim result == minutes_between(earlier, self)

  step = @minute - earlier.minute
  if @form == :time_of_day and step < -minutes_a_day / 2 { step + minutes_a_day } else { step }
}
