// How figures are put into words.
import ../queue/waits { Wait }
import ../queue/workers { Workers }

// Rounds down, so that a minimum is still true once it's written out.
pub fn duration(seconds: Int) -> Text {
  minutes = seconds / 60
  hours = minutes / 60
  if minutes == 0 { return "{seconds} s" }
  if minutes < 10 { return with_rest("{minutes} min", seconds % 60, "s") }
  if hours == 0 { return "{minutes} min" }
  if hours < 48 { return with_rest("{hours} h", minutes % 60, "min") }
  with_rest("{hours / 24} days", hours % 24, "h")
}

fn with_rest(whole: Str, rest: Int, unit: Str) -> Text {
  if rest == 0 { whole } else { "{whole} {rest} {unit}" }
}

pub fn wait(length: Wait) -> Text {
  match length {
    :about(0) => "no wait"
    :about(seconds) => "about {duration(seconds)}"
    :at_least(0) => "still waiting"
    :at_least(seconds) => "at least {duration(seconds)}"
    :unknown => "unknown"
  }
}

pub fn jobs(count: Int) -> Text {
  "{count.with_commas()} {if count.abs() == 1 { "job" } else { "jobs" }}"
}

pub fn setting(tenths: Workers) -> Text { "{tenths / 10}.{tenths % 10}×" }

// A quiet server's rates need decimal places, down to the five that show one job in 62 days.
pub fn rate(per_minute: F64) -> Text {
  places = 1 + [0.1, 0.01, 0.001, 0.0001].count(limit => per_minute < limit)
  if 0.0 < per_minute < 10.0 { return "{per_minute.to_fixed(places)} a minute" }
  "{per_minute.round().to_int_clamped(0, Int.max_value()).with_commas()} a minute"
}

expect [0.0, 0.42, 1234.6].map(rate) == ["0 a minute", "0.4 a minute", "1,235 a minute"]
expect rate(2.0 / 60.0) == "0.03 a minute"
expect [59, 60, 599, 659, 3599].map(duration) == ["59 s", "1 min", "9 min 59 s", "10 min", "59 min"]
expect [3600, 172_799, 176_400].map(duration) == ["1 h", "47 h 59 min", "2 days 1 h"]
expect [1, -1200].map(jobs) == ["1 job", "-1,200 jobs"]

test "a written wait is never too long, or short by a tenth" (seconds: u32) {
  var written = 0
  for pair in duration(seconds).words().list().chunks(2) {
    unit = match pair[1] {
      "days" => 86_400
      "h" => 3600
      "min" => 60
      else => 1
    }

    written += unit * (pair[0].to_int() else panic("a number comes before each unit"))
  }

  expect Int(seconds) * 9 <= written * 10 and written <= seconds
}

test "a written rate is within about a third of the real one" (jobs: u16, minutes: u16) {
  real = F64(jobs) / (F64(minutes) + 1.0)
  written = rate(real).cut(' ').0.replace(",", "").to_float() else panic("it begins with a number")
  expect (written - real).abs() <= real / 2.99
}
