// Gives each mark its name on the clock and the calendar.
import time
import ../units { minutes_a_day }

const weekdays: [Str; 7] = ["Mon", "Tue", "Wed", "Thu", "Fri", "Sat", "Sun"]

// `first` is the time of mark 0, in minutes from 1970 if it's dated, and otherwise from the start
// of the first day.
pub data Timeline { first: Int = 0, is_dated: Bool = false }

pub fn Timeline.day(self, mark: Int) -> Text {
  number = (@first + mark) / minutes_a_day
  if not @is_dated { return "Day {number + 1}" }
  date = time.Date.from_day_number(number)
  "{weekdays[date.weekday() - 1]} {date.day} {time.month_names[date.month - 1].first_bytes(3)}"
}

pub fn Timeline.time_of_day(self, mark: Int) -> Text {
  minute = (@first + mark) % minutes_a_day
  "{(minute / 60).zero_pad(2)}:{(minute % 60).zero_pad(2)}"
}

pub fn Timeline.moment(self, mark: Int) -> Text { "{@day(mark)}, {@time_of_day(mark)}" }

// Leaves out the day if it's the same as that of `earlier`.
pub fn Timeline.moment_after(self, earlier: Int, mark: Int) -> Text {
  if @day(earlier) == @day(mark) { @time_of_day(mark) } else { @moment(mark) }
}

pub fn Timeline.between(self, from: Int, to: Int) -> Text {
  "{@moment(from)} to {@moment_after(from, to)}"
}

test "a stretch of time names its second day only if it has one" {
  timeline = Timeline { first: 1_799_157_900 / 60, is_dated: true }
  expect timeline.between(0, 60) == "Tue 5 Jan, 14:05 to 15:05"
  expect timeline.between(0, 595) == "Tue 5 Jan, 14:05 to Wed 6 Jan, 00:00"
  expect Timeline {}.moment(1501) == "Day 2, 01:01"
}
