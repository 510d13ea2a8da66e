import ./totals { Count, Minute }

// Returns `length` minutes that all have the same counts.
pub fn steady(length: Size, queued: Count, finished: Count, discarded: Count = 0) -> List<Minute> {
  List.filled(length, Minute { queued, finished, discarded })
}
