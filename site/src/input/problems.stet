// What can be wrong with a pasted table, and how to say so.

// The page holds every minute in memory, and one mistyped year would otherwise ask for millions.
pub const max_days = 62

pub type Fault =
  | no_counts
  | bad_quotes
  | no_column(name: Text)
  | repeated_column(name: Text)
  | unknown_layout
  | needs_header
  | wrong_width(found: Int, expected: Int)
  | bad_count(cell: Text)
  | bad_time(cell: Text)
  | out_of_order
  | long_jump
  | not_every_minute(step: Int)
  | too_long

pub data Problem { line: Size, fault: Fault }

pub fn Problem.message(self) -> Text {
  reason = match @fault {
    :no_counts => return "There are no counts here. Put one minute on each line."
    :bad_quotes => "a quotation mark or a line break is out of place."
    :no_column(name) => "no column is called “{name}”."
    :repeated_column(name) => "two columns could both mean “{name}”."
    :unknown_layout => "expected a time if you have one, and then queued, finished and discarded."
    :needs_header => "the first number goes up by one on every line, so it could be the minute or the jobs queued. Add a header, separated as your lines are: “minute,queued,finished” or “queued,finished,discarded”."
    :wrong_width(found, expected) => "expected {expected} columns, but found {found}."
    :bad_count(cell) => "“{cell.first_bytes(40)}” isn't a whole number from 0 to a billion."
    :bad_time(cell) => "“{cell.first_bytes(40)}” isn't a time. Write them all like 2027-01-05 14:05, or all like 14:05."
    :out_of_order => "this minute doesn't come after the one above. Give each once, oldest first."
    :long_jump => "this time is over 12 hours after the one above, so it's either out of order or needs a date, like 2027-01-05 14:05."
    :not_every_minute(step) => "the lines are {step} minutes or more apart, and need to be one."
    :too_long => "the counts run past {max_days} days, which is the most that fits."
  }

  "Line {@line}: {reason}"
}
