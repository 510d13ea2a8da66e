import ./helpers { calm_hour, hole, steady, stops_of }

test "a pileup that began earlier keeps that label, and reports its stop" {
  minutes = steady(47, 100, 200) + steady(45, 100, 0) + steady(48, 100, 200)
  expect stops_of(minutes, starting_backlog: 5000) == [(:earlier, (47, 45))]
}

test "a hole leaves a surge unexplained, but a shorter gap doesn't" {
  (swamped, recovery) = (steady(10, 800, 200), steady(30, 100, 200))
  expect stops_of(calm_hour + swamped + steady(4, 0, 0) + swamped + recovery) == [(:surge, none)]
  expect stops_of(calm_hour + swamped + hole(5) + swamped + recovery) == [(:unclear, none)]
}

test "a hole hides even a stop that the counts do show" {
  [finding] = explain(
    Totals(0, calm_hour + steady(30, 100, 0) + hole(5) + steady(1, 1, 1) + hole(6) + calm_hour),
    5,
  ) else panic("there's one pileup")
  expect finding.minutes_in_holes == 11 and finding.cause == :unclear
  expect finding.stop is none and finding.evidence is none
}

type Length = Int where 1 <= it <= 12

test "any counts give pileups that are in order and apart" (
  start: u8,
  parts: List<(Length, u8, u8)>,
) {
  minutes = parts.flat_map(((length, queued, finished)) => steady(length, queued, finished))
  var last_end = 0
  for finding in explain(Totals(start, minutes), 5) {
    pileup = finding.pileup
    expect last_end <= pileup.start() <= pileup.peak <= pileup.end() <= minutes.size
    expect finding.cause != :earlier or pileup.start() == 0
    last_end = pileup.end()
  }
}

test "level arrivals are always the usual ones, whatever leaves the queue" (
  start: u8,
  queued: u8,
  parts: List<(Length, u8, u8)>,
) {
  minutes = parts.flat_map(
    ((length, finished, discarded)) => steady(length, queued, finished, discarded: discarded)
  )
  for finding in explain(Totals(start, minutes), 5) {
    expect finding.cause != :surge and finding.cause != :both
    usual = finding.evidence?.usual else continue
    expect usual.arrivals.hourly() == Int(queued) * 60
  }
}
