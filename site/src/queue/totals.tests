import ./helpers { steady }

fn backlogs(totals: Totals) -> List<Int> {
  List.filled_by(totals.last_mark() + 1, mark => totals.backlog(mark))
}

test "the backlog gains arrivals, and loses finished and discarded jobs" {
  totals = Totals(5, steady(2, 10, 4, discarded: 1) + steady(1, 0, 15))
  expect backlogs(totals) == [5, 10, 15, 0]
  expect totals.inconsistent_marks().is_empty()
  expect totals.missing_jobs() == 0
}

test "a negative backlog is kept as it is, and flagged" {
  totals = Totals(2, steady(2, 1, 4) + steady(1, 9, 0) + steady(1, 0, 0, discarded: 6))
  expect backlogs(totals) == [2, -1, -4, 5, -1]
  expect totals.inconsistent_marks() == [Span { from: 1, to: 3 }, Span { from: 4, to: 5 }]
  expect totals.missing_jobs() == 4
}

test "with no counts, there's only the starting backlog" { expect backlogs(Totals(7, [])) == [7] }
