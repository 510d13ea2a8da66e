import ../queue/helpers { steady }
import ./viewport { Viewport }

// 10,000 jobs pass through in 100 minutes, and 100 of them are a minute late.
const hiccup =
  Totals(0, steady(50, 100, 100) + steady(1, 100, 0) + steady(1, 100, 200) + steady(48, 100, 100))

const whole = Axis { viewport: Viewport.whole(100), width: 1000.0 }

fn gap_in_pixels(plot: Plot, mark: Size) -> F64 {
  plot.point(F64(mark), hiccup.departed[mark]).y - plot.point(F64(mark), hiccup.arrived[mark]).y
}

test "tilting enlarges a small gap until it fills the chart" {
  expect gap_in_pixels(Plot(hiccup, whole, 500.0, 0.0), 51).round() == 4.0
  tilted = Plot(hiccup, whole, 500.0, 1.0)
  expect tilted.slope == 100.0
  expect gap_in_pixels(tilted, 51).round() == 400.0
  expect gap_in_pixels(tilted, 52) == 0.0
}

test "gridlines are level, until tilting brings them in through the top" {
  level = Plot(hiccup, whole, 500.0, 0.0).gridlines()
  expect level.map(line => line.total) == [0, 2000, 4000, 6000, 8000, 10_000]
  expect level.all(line => line.start.y == line.end.y) and level[0].start.y.round() == 450.0
  slanted = Plot(hiccup, whole, 500.0, 1.0).gridlines()[1]
  expect (slanted.total, slanted.start.x.round(), slanted.start.y.round()) == (2000, 199.0, 0.0)
}

test "a spike of one minute survives on a very narrow chart" {
  marks = marks_to_draw(hiccup, Axis { ..whole, width: 10.0 })
  expect marks == [0, 20, 40, 51, 60, 80, 100]
}

test "a queue in which nothing happens can still be drawn" {
  idle = Plot(Totals(0, steady(100, 0, 0)), whole, 500.0, each(0.0, 1.0))
  expect idle.point(50.0, 0) == Point { x: 500.0, y: 450.0 }
}
