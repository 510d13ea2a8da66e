// The counts as they were given, which are the slopes of the curves above.
import ../drawing/axis { Axis }
import ../drawing/paths { Point }
import ../queue/rates
import ../queue/spans { Span }
import ../state/lens
import ../state/source

const height = 64.0
const headroom = 4.0

pub view RateStrip(axis: Axis) {
  live slices = axis.slices(2.0)
  live averages = @slices.map(slice => rates.rounded(source.totals.minutes[slice.from..slice.to]))
  live most = @averages.map(it => max(it.queued, max(it.finished, it.discarded))).max() else 0
  live queued = steps(axis, @slices, @averages.map(it => it.queued), @most)
  live finished = steps(axis, @slices, @averages.map(it => it.finished), @most)
  live discarded = steps(axis, @slices, @averages.map(it => it.discarded), @most)

  <Legend/>
  <svg
    id="rates"
    viewBox="0 0 {axis.width} {height + 1.0}"
    role="img"
    aria-label="Jobs in each minute"
  >
    <path class="discarded" d={paths.area(@discarded, height)}/>
    <path class="queued" d={paths.line(@queued)}/>
    <path class="finished" d={paths.line(@finished)}/>
    <line x1={axis.x(lens.mark)} x2={axis.x(lens.mark)} y2={height}/>
  </svg>
}

// It gives the counts of the minute that begins at the caliper, or of the last one.
view Legend() {
  live at = min(lens.mark, source.totals.last_mark() - 1)
  live minute = source.totals.minutes[@at]

  <ul class="legend" id="minute">
    <li>"Jobs a minute, at {source.timeline.time_of_day(@at)}"</li>
    <li class="queued">"{@minute.queued.with_commas()} queued"</li>
    <li class="finished">"{@minute.finished.with_commas()} finished"</li>
    <li class="discarded">"{@minute.discarded.with_commas()} discarded"</li>
  </ul>
}

fn steps(axis: Axis, slices: [Span], levels: [Int], most: Int) -> List<Point> {
  var points = List<Point>()
  for at, slice in slices {
    y = height - (height - headroom) * F64(levels[at]) / F64(max(most, 1))
    points.extend([Point { x: axis.x(slice.from), y }, Point { x: axis.x(slice.to), y }])
  }

  points
}
