import ./totals { Count, Minute }

// Returns the minutes that a long gap between two lines is read as.
pub fn hole(length: Size) -> List<Minute> { List.filled(length, Minute { is_in_hole: true }) }

// Returns `length` minutes that all have the same counts.
pub fn steady(length: Size, queued: Count, finished: Count, discarded: Count = 0) -> List<Minute> {
  List.filled(length, Minute { queued, finished, discarded })
}
