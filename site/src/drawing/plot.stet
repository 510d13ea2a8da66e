// Places the running totals on the main chart.
//
// To tilt is to take the same steady rate away from both curves. That leaves each vertical gap as
// many jobs as it was, and frees the height that the climb took up, so the gaps can be drawn
// larger.
import ../queue/totals { Totals }
import ./axis { Axis }
import ./paths { Point }

// The share of the chart's height that's left clear above the curves, and again below.
const padding = 0.1

pub type Plot {
  pub readonly axis: Axis,
  pub readonly height: F64,
  // The jobs a minute that are tilted away.
  pub readonly slope: F64,
  // The tilted totals at the bottom and the top edge.
  low: F64,
  high: F64,
}

// `tilt` is the share of the average arrival rate on show to take away, from 0 to 1.
pub fn Plot.new(totals: Totals, axis: Axis, height: F64, tilt: F64) -> Plot {
  (from, to) = (axis.viewport.from, axis.viewport.to)
  slope = tilt * F64(totals.arrived[to] - totals.arrived[from]) / F64(to - from)
  var least = F64(totals.departed[from])
  var most = least
  for mark in from..=to {
    climb = slope * F64(mark - from)
    least = min(least, F64(min(totals.arrived[mark], totals.departed[mark])) - climb)
    most = max(most, F64(max(totals.arrived[mark], totals.departed[mark])) - climb)
  }

  // An idle queue has no height of its own.
  most = max(most, least + 1.0)
  room = (most - least) * padding / (1.0 - 2.0 * padding)
  Plot { axis, height, slope, low: least - room, high: most + room }
}

pub fn Plot.pixels_per_job(self) -> F64 { @height / (@high - @low) }

// Returns where a total is drawn at a time, which may be between two marks.
pub fn Plot.point(self, mark: F64, total: Int) -> Point {
  minutes = mark - F64(@axis.viewport.from)
  Point { x: @axis.across(minutes), y: (@high - F64(total) + @slope * minutes) * @pixels_per_job() }
}

pub fn Plot.curve(self, totals: [Int], marks: [Size]) -> List<Point> {
  marks.map(mark => @point(F64(mark), totals[mark]))
}

// Returns a few marks for each pixel, which include the extremes of the backlog, so that a short
// spike shows however far out the view is.
pub fn marks_to_draw(totals: Totals, axis: Axis) -> List<Size> {
  var marks: List<Size> = [axis.viewport.from]
  for slice in axis.slices(2.0) {
    var lowest = slice.to, highest = slice.to
    for mark in slice.from + 1..slice.to {
      if totals.backlog(mark) < totals.backlog(lowest) { lowest = mark }
      if totals.backlog(mark) > totals.backlog(highest) { highest = mark }
    }

    for mark in [min(lowest, highest), max(lowest, highest), slice.to] {
      if marks.last() != mark { marks.push(mark) }
    }
  }

  marks
}

// A line along which the running total is the same. It's level until the chart is tilted.
pub data Gridline { key total: Int, start: Point, end: Point }

pub fn Plot.gridlines(self) -> List<Gridline> {
  (from, to) = (F64(@axis.viewport.from), F64(@axis.viewport.to))
  top = @high + @slope * (to - from)
  fewest_lines = (@axis.width / 180.0).clamp(2.0, 4.0)
  step = round_number_below((top - @low) / fewest_lines)
  var found = List<Gridline>()
  var total = (@low / F64(step)).ceil().to_int_clamped(0, Int.max_value()) * step
  while F64(total) < top {
    // A line that would begin above the chart comes in through its top edge.
    entry = if F64(total) > @high { from + (F64(total) - @high) / @slope } else { from }
    found.push(Gridline { total, start: @point(entry, total), end: @point(to, total) })
    total += step
  }

  found
}

// Returns 1, 2 or 5 times a power of ten.
pub fn round_number_below(limit: F64) -> Int {
  var power = 1
  while F64(power) * 10.0 <= limit { power *= 10 }

  power * ([5, 2].first_where(factor => F64(power * factor) <= limit) else 1)
}
