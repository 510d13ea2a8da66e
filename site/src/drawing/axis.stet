// The time axis that every chart shares. Positions are in pixels.
import ../input/timeline { Timeline }
import ../queue/spans { Span }
import ../units { minutes_a_day }
import ./viewport { Viewport }

const tick_steps = [1, 2, 5, 10, 15, 30, 60, 120, 180, 360, 720, 1440, 2880, 10_080, 20_160]
const label_room = 72.0

pub data Axis { viewport: Viewport, width: F64 }
pub data Tick { key mark: Int, x: F64, label: Text, is_midnight: Bool }

pub fn Axis.x(self, mark: Int) -> F64 { @across(F64(mark - @viewport.from)) }

// Returns the width of so many minutes.
pub fn Axis.across(self, minutes: F64) -> F64 { minutes * @width / F64(@viewport.length()) }

// Cuts the minutes on show into slices that are each about `pixels` wide, or one minute if that's
// wider.
pub fn Axis.slices(self, pixels: F64) -> List<Span> {
  step = (pixels / @across(1.0)).to_int_clamped(1, @viewport.length())
  var found = List<Span>()
  var from = @viewport.from
  while from < @viewport.to {
    // Cutting at multiples of the step keeps a line from shimmering as it's panned.
    to = min((from / step + 1) * step, @viewport.to)
    found.push(Span { from, to })
    from = to
  }

  found
}

// Returns the round times that there's room to label.
pub fn Axis.ticks(self, timeline: Timeline) -> List<Tick> {
  step =
    tick_steps.first_where(minutes => @across(F64(minutes)) >= label_room) else (28 * minutes_a_day)
  var found = List<Tick>()
  var mark = (timeline.first + @viewport.from).ceil_div(step) * step - timeline.first
  while mark <= @viewport.to {
    x = @x(mark)
    is_midnight = (timeline.first + mark) % minutes_a_day == 0
    label = if is_midnight { timeline.day(mark) } else { timeline.time_of_day(mark) }
    margin = F64(label.size) * 3.5
    if margin <= x <= @width - margin { found.push(Tick { mark, x, label, is_midnight }) }
    mark += step
  }

  found
}

test "ticks fall on round times of the clock, and midnight gets the day's name" {
  axis = Axis { viewport: Viewport(0, 200, 500), width: 400.0 }
  ticks = axis.ticks(Timeline { first: 22 * 60 + 20 })
  expect ticks.map(tick => (tick.x, tick.label))
    == [(80.0, "23:00"), (200.0, "Day 2"), (320.0, "01:00")]
}

test "slices cover each minute on show once" {
  slices = Axis { viewport: Viewport(15, 30, 500), width: 3.0 }.slices(1.0)
  expect slices.map(slice => (slice.from, slice.to)) == [(15, 20), (20, 30), (30, 40), (40, 45)]
}
