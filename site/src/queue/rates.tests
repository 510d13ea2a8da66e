// Each minute queues as many jobs as its index, so an average shows which minutes went into it.
fn usual_of(calm: [Size], from: Size, to: Size) -> (Basis, Int) {
  minutes = List.filled_by(17 * minutes_a_day, at => Minute { queued: at })
  found = usual(Totals(0, minutes), calm, Span { from, to }) else panic("some minutes are calm")
  (found.basis, found.arrivals.hourly() / 60)
}

fn run(from: Size, length: Size) -> List<Size> { List.filled_by(length, at => from + at) }

test "nearby is the last calm hour before, which later minutes make up if it's short" {
  expect usual_of(run(0, 200) + run(300, 100), 200, 210) == (:nearby, 169)
  expect usual_of(run(0, 30) + run(300, 100), 200, 210) == (:nearby, 164)
  expect usual_of(run(300, 3), 200, 210) == (:nearby, 301)
}

test "other days need an hour of calm, and as much as the span has" {
  expect usual_of(run(100, 60), 1540, 1600) == (:other_days, 129)
  expect usual_of(run(100, 60), 1540, 1599).0 == :nearby
  expect usual_of(run(100, 60), 1540, 1601).0 == :nearby
}

test "other days reach a week each way" {
  (days, basis) = each((-8, Basis.nearby), (-7, :other_days), (7, :other_days), (8, :nearby))
  from = 8 * minutes_a_day
  expect usual_of(run(from + days * minutes_a_day, 60), from, from + 60).0 == basis
}

test "hours that a long span covers twice count twice" {
  // The span has two mornings, which average 359.5, and one afternoon, which averages 1,079.5.
  expect usual_of(run(0, 1440), 1440, 3600) == (:other_days, 599)
}
