// Places the running totals on the main chart.
//
// To tilt is to take the same steady rate away from both curves. That leaves each vertical gap as
// many jobs as it was, and frees the height that the climb took up, so the gaps can be drawn
// larger.
import ../queue/totals { Totals }
import ./axis { Axis }
import ./paths { Point }

// The share of the chart's height that's left clear above the curves, and again below.
const padding = 0.1

pub type Plot {
  pub readonly axis: Axis,
  pub readonly height: F64,
  // The jobs a minute that are tilted away.
  pub readonly slope: F64,
  // The tilted totals at the bottom and the top edge.
  low: F64,
  high: F64,
}

// The proofs about rounding cover totals of up to a trillion jobs, for 100,000 minutes.
pub spec fn is_covered(totals: Totals, axis: Axis, height: F64, tilt: F64) -> Bool {
  axis.viewport.to <= totals.last_mark() <= 100_000
    and totals.arrived[axis.viewport.to] <= 1_000_000_000_000
    and totals.departed[axis.viewport.to] <= 1_000_000_000_000
    and 1.0 <= height <= 10_000.0
    and 0.0 <= tilt <= 1.0
}

// Whether the plot's numbers are small enough that rounding can't spoil a gap.
pub spec fn Plot.is_in_range(self) -> Bool {
  0.0 <= @slope <= 2e12
    and @slope * F64(@axis.viewport.length()) <= 2e12
    and @high.abs() <= 1e13
    and 1e-14 <= @pixels_per_job() <= 1e5
}

// `tilt` is the share of the average arrival rate on show to take away, from 0 to 1.
pub fn Plot.new(totals: Totals, axis: Axis, height: F64, tilt: F64) -> Plot {
  claim result.axis.viewport == axis.viewport
  claim if is_covered(totals, axis, height, tilt) { result.is_in_range() }

  // Across the chart, it takes away that share of the jobs that arrived.
  claim if is_covered(totals, axis, height, tilt) {
    on_show = totals.arrived[axis.viewport.to] - totals.arrived[axis.viewport.from]
    (result.slope * F64(axis.viewport.length()) - tilt * F64(on_show)).abs() <= 0.01
  }

  (from, to) = (axis.viewport.from, axis.viewport.to)
  slope = slope_for(totals.arrived[to] - totals.arrived[from], to - from, tilt)
  var least = F64(totals.departed[from])
  var most = least
  for mark in from..=to {
    invariant if is_covered(totals, axis, height, tilt) {
      -3e12 <= least <= 2e12 and 0.0 <= most <= 2e12
    }

    climb = slope * F64(mark - from)
    proof if is_covered(totals, axis, height, tilt) {
      climb_is_bounded(slope, mark - from, to - from)
      prove 0 <= totals.arrived[mark] <= 1_000_000_000_000
      prove 0 <= totals.departed[mark] <= 1_000_000_000_000
    }

    least = min(least, F64(min(totals.arrived[mark], totals.departed[mark])) - climb)
    most = max(most, F64(max(totals.arrived[mark], totals.departed[mark])) - climb)
  }

  framed(axis, height, slope, least, most)
}

fn slope_for(jobs: Int, minutes: Int, tilt: F64) -> F64 {
  claim if 0 <= jobs <= 1_000_000_000_000 and 1 <= minutes <= 100_000 and 0.0 <= tilt <= 1.0 {
    0.0 <= result <= 2e12
      and result * F64(minutes) <= 2e12
      and (result * F64(minutes) - tilt * F64(jobs)).abs() <= 0.01
  }

  tilt * F64(jobs) / F64(minutes)
}

fn framed(axis: Axis, height: F64, slope: F64, least: F64, most: F64) -> Plot {
  claim result.axis.viewport == axis.viewport and identical(result.slope, slope)
  claim if 1.0 <= height <= 10_000.0 and -3e12 <= least <= 2e12 and 0.0 <= most <= 2e12 {
    result.high.abs() <= 1e13 and 1e-14 <= result.pixels_per_job() <= 1e5
  }

  // An idle queue has no height of its own.
  top = max(most, least + 1.0)
  room = (top - least) * padding / (1.0 - 2.0 * padding)
  Plot { axis, height, slope, low: least - room, high: top + room }
}

proof fn climb_is_bounded(slope: F64, minutes: Int, length: Int) {
  require 0 <= minutes <= length <= 100_000, 0.0 <= slope <= 2e12, slope * F64(length) <= 2e12
  claim 0.0 <= slope * F64(minutes) <= 2.5e12
}

pub fn Plot.pixels_per_job(self) -> F64 { @height / (@high - @low) }

// Returns where a total is drawn at a time, which may be between two marks.
pub fn Plot.point(self, mark: F64, total: Int) -> Point {
  minutes = mark - F64(@axis.viewport.from)
  Point { x: @axis.across(minutes), y: (@high - F64(total) + @slope * minutes) * @pixels_per_job() }
}

pub fn Plot.curve(self, totals: [Int], marks: [Size]) -> List<Point> {
  require marks.all(mark => mark < totals.size)
  claim result.size == marks.size
  claim every at, mark in marks { identical(result[at], @point(F64(mark), totals[mark])) }

  marks.map(mark => @point(F64(mark), totals[mark]))
}

// At any tilt, one curve is straight above the other, and the gap between them is the backlog, to a
// tenth of a job. The scale is the same all the way across.
pub proof fn tilt_keeps_gaps(totals: Totals, axis: Axis, height: F64, tilt: F64, mark: Size) {
  require is_covered(totals, axis, height, tilt) and axis.viewport.from <= mark <= axis.viewport.to

  claim if Plot(totals, axis, height, tilt) returns plot {
    shows_gap(plot, mark, totals.arrived[mark], totals.departed[mark])
  }

  if Plot(totals, axis, height, tilt) returns plot {
    rounding_is_small(plot, mark, totals.arrived[mark], totals.departed[mark])
  }
}

pub spec fn shows_gap(plot: Plot, mark: Size, arrived: Int, departed: Int) -> Bool {
  require 0 <= arrived <= 1_000_000_000_000, 0 <= departed <= 1_000_000_000_000

  (upper, lower) = (plot.point(F64(mark), arrived), plot.point(F64(mark), departed))
  identical(upper.x, lower.x)
    and plot.pixels_per_job() > 0.0
    and ((lower.y - upper.y) / plot.pixels_per_job() - F64(arrived - departed)).abs() <= 0.1
}

proof fn rounding_is_small(plot: Plot, mark: Size, arrived: Int, departed: Int) {
  require 0 <= arrived <= 1_000_000_000_000, 0 <= departed <= 1_000_000_000_000
  require plot.is_in_range(), plot.axis.viewport.from <= mark <= plot.axis.viewport.to <= 100_000
  claim shows_gap(plot, mark, arrived, departed)

  from = plot.axis.viewport.from
  prove 0.0 <= plot.slope * (F64(mark) - F64(from)) <= 3e12
}

// Returns a few marks for each pixel, which include the extremes of the backlog, so that a short
// spike shows however far out the view is.
pub fn marks_to_draw(axis: Axis, backlog: fn(Size) -> Int) -> List<Size> {
  var marks: List<Size> = [axis.viewport.from]
  for slice in axis.slices(2.0) {
    var lowest = slice.to, highest = slice.to
    for mark in slice.from + 1..slice.to {
      if backlog(mark) < backlog(lowest) { lowest = mark }
      if backlog(mark) > backlog(highest) { highest = mark }
    }

    for mark in [min(lowest, highest), max(lowest, highest), slice.to] {
      if marks.last() != mark { marks.push(mark) }
    }
  }

  marks
}

// A line along which the running total is the same. It's level until the chart is tilted.
pub data Gridline { key total: Int, start: Point, end: Point }

pub fn Plot.gridlines(self) -> List<Gridline> {
  (from, to) = (F64(@axis.viewport.from), F64(@axis.viewport.to))
  top = @high + @slope * (to - from)
  fewest_lines = (@axis.width / 180.0).clamp(2.0, 4.0)
  step = round_number_below((top - @low) / fewest_lines)
  var found = List<Gridline>()
  var total = (@low / F64(step)).ceil().to_int_clamped(0, Int.max_value()) * step
  while F64(total) < top {
    // A line that would begin above the chart comes in through its top edge.
    entry = if F64(total) > @high { from + (F64(total) - @high) / @slope } else { from }
    found.push(Gridline { total, start: @point(entry, total), end: @point(to, total) })
    total += step
  }

  found
}

// Returns 1, 2 or 5 times a power of ten.
pub fn round_number_below(limit: F64) -> Int {
  var power = 1
  while F64(power) * 10.0 <= limit { power *= 10 }

  power * ([5, 2].first_where(factor => F64(power * factor) <= limit) else 1)
}
