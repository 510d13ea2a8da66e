import ../queue/helpers { Stretches, steady, totals_of }
import ../queue/replay { Replay }
import ../queue/totals { Backlog, Minute, max_count }
import ../queue/waits { wait_at }
import ../queue/workers { Workers }
import ./viewport { Viewport }

// 10,000 jobs pass through in 100 minutes, and 100 of them are a minute late.
const hiccup =
  Totals(0, steady(50, 100, 100) + steady(1, 100, 0) + steady(1, 100, 200) + steady(48, 100, 100))

const whole = Axis { viewport: Viewport.whole(100), width: 1000.0 }

fn gap_in_pixels(plot: Plot, mark: Size) -> F64 {
  plot.point(F64(mark), hiccup.departed[mark]).y - plot.point(F64(mark), hiccup.arrived[mark]).y
}

test "tilting enlarges a small gap until it fills the chart" {
  expect gap_in_pixels(Plot(hiccup, whole, 500.0, 0.0), 51).round() == 4.0
  tilted = Plot(hiccup, whole, 500.0, 1.0)
  expect tilted.slope == 100.0
  expect gap_in_pixels(tilted, 51).round() == 400.0
  expect gap_in_pixels(tilted, 52) == 0.0
}

test "gridlines are level, until tilting brings them in through the top" {
  level = Plot(hiccup, whole, 500.0, 0.0).gridlines()
  expect level.map(line => line.total) == [0, 2000, 4000, 6000, 8000, 10_000]
  expect level.all(line => line.start.y == line.end.y) and level[0].start.y.round() == 450.0
  slanted = Plot(hiccup, whole, 500.0, 1.0).gridlines()[1]
  expect (slanted.total, slanted.start.x.round(), slanted.start.y.round()) == (2000, 199.0, 0.0)
}

test "a spike of one minute survives on a very narrow chart" {
  marks = marks_to_draw(Axis { ..whole, width: 10.0 }, mark => hiccup.backlog(mark))
  expect marks == [0, 20, 40, 51, 60, 80, 100]
}

test "a queue in which nothing happens can still be drawn" {
  idle = Plot(Totals(0, steady(100, 0, 0)), whole, 500.0, each(0.0, 1.0))
  expect idle.point(50.0, 0) == Point { x: 500.0, y: 450.0 }
}

type Percent = Int where 0 <= it <= 100
type Length = Int where 1 <= it <= 12
type Parts = List<(Length, Minute)> where 1 <= it.size <= 12

// Any counts, with any stretch of them on show at any tilt.
data Scene { starting_backlog: Backlog, parts: Parts, from: u8, length: u8, tilt: Percent }

fn Scene.drawn(self, width: F64 = 900.0) -> (Totals, Plot) {
  minutes = @parts.flat_map(((length, minute)) => List.filled(length, minute))
  totals = Totals(@starting_backlog, minutes)
  axis = Axis { viewport: Viewport(@from, @length, minutes.size), width }
  (totals, Plot(totals, axis, 500.0, F64(@tilt) / 100.0))
}

fn marks_on_show(plot: Plot) -> List<Size> {
  List.filled_by(plot.axis.viewport.length() + 1, at => plot.axis.viewport.from + at)
}

test "at any tilt, the curves stay on the chart, and the gap upward is the backlog" (scene: Scene) {
  (totals, plot) = scene.drawn()
  marks = marks_on_show(plot)
  (upper, lower) = (plot.curve(totals.arrived, marks), plot.curve(totals.departed, marks))
  expect (upper + lower).all(point => 49.9 < point.y < 450.1)
  expect (upper + lower).any(point => point.y > 449.9)

  // They fill its height too, unless they span less than one job.
  expect (upper + lower).any(point => point.y < 50.1) or plot.pixels_per_job() > 399.9
  for at, mark in marks {
    expected = F64(totals.backlog(mark)) * plot.pixels_per_job()
    expect (lower[at].y - upper[at].y - expected).abs() < 0.1
  }
}

test "at any tilt, the gap sideways ends on the lower curve" (scene: Scene) {
  (totals, plot) = scene.drawn()
  for mark in marks_on_show(plot) {
    :about(seconds) = wait_at(totals, mark) else continue
    if seconds == 0 { continue }
    tip = plot.point(F64(mark) + F64(seconds) / 60.0, totals.arrived[mark])
    minute = mark + (seconds - 1) / 60
    [left, right] = plot.curve(totals.departed, [minute, minute + 1]) else panic("it has two ends")
    on_curve = left.y + (right.y - left.y) * (tip.x - left.x) / (right.x - left.x)

    // A wait is rounded up, so the curve may have passed it by a second's jobs.
    one_second = F64(totals.departed[minute + 1] - totals.departed[minute]) / 60.0
    expect -0.01 < (tip.y - on_curve) / plot.pixels_per_job() < one_second + 0.01
  }
}

test "at any tilt or zoom, the replay's curve lies between the real ones" (
  stretches: Stretches,
  setting: Workers,
  from: u8,
  length: u8,
  tilt: Percent,
) {
  totals = totals_of(50, stretches)
  if totals.last_mark() == 0 { return }
  axis = Axis { viewport: Viewport(from, length, totals.last_mark()), width: 900.0 }
  plot = Plot(totals, axis, 500.0, F64(tilt) / 100.0)
  marks = marks_on_show(plot)
  (upper, lower) = (plot.curve(totals.arrived, marks), plot.curve(totals.departed, marks))
  for at, point in plot.curve(Replay(totals, setting).departed, marks) {
    expect upper[at].y <= point.y <= lower[at].y
  }
}

test "one job still shows at the end of the longest and busiest counts" {
  totals = Totals(1, steady(89_280, max_count, max_count))
  plot = Plot(totals, Axis { viewport: Viewport.whole(89_280), width: 900.0 }, 500.0, 1.0)
  expect plot.point(89_280.0, totals.arrived[89_280]).y == 50.0
  expect plot.point(89_280.0, totals.departed[89_280]).y == 450.0
}

test "a narrow chart keeps its ends, and its highest and lowest backlogs" (scene: Scene) {
  (totals, plot) = scene.drawn(width: 10.0)
  (all, kept) = (marks_on_show(plot), marks_to_draw(plot.axis, mark => totals.backlog(mark)))
  expect kept == all.filter(mark => kept.has(mark))
  expect (kept.first(), kept.last()) == (all.first(), all.last())
  backlogs = all.map(mark => totals.backlog(mark))
  shown = kept.map(mark => totals.backlog(mark))
  expect (shown.min(), shown.max()) == (backlogs.min(), backlogs.max())
}
