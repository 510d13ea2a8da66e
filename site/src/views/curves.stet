// The running totals, and the graph paper behind them.
import ../drawing/axis { Axis }
import ../drawing/paths
import ../drawing/plot { Plot, marks_to_draw }
import ../queue/replay { Replay }
import ../queue/spans { Span }
import ../queue/totals { tally }
import ../state/source

pub view Curves(plot: Plot) {
  live marks = marks_to_draw(plot.axis, mark => source.totals.backlog(mark))
  live arrived = plot.curve(source.totals.arrived, @marks)
  live departed = plot.curve(source.totals.departed, @marks)

  <path class="gap" d={paths.band(@arrived, @departed)}/>
  <path class="curve arrived" d={paths.line(@arrived)}/>
  <path class="curve departed" d={paths.line(@departed)}/>
  <path
    class="curve purged"
    d={purges(@marks).map(run => paths.line(@departed[run.from..run.to + 1])).join("")}
  />
}

// It lies between the real curves, so it fits the chart without moving them.
pub view ReplayCurve(plot: Plot, replayed: Replay) {
  live marks = marks_to_draw(plot.axis, mark => replayed.backlog(mark))

  <path class="curve replayed" d={paths.line(plot.curve(replayed.departed, @marks))}/>
}

// Returns the runs of steps, from one of `marks` to the next, that discard more than they finish.
// The odd discard while the workers are stopped is too little to count.
fn purges(marks: [Size]) -> List<Span> {
  minutes = source.totals.minutes
  steps = List.filled_by(marks.size - 1, at => tally(minutes[marks[at]..marks[at + 1]]))
  spans.runs(steps.map(step => step.discarded > max(step.finished, step.queued / 10)))
}

// Shades the times when the backlog is negative. It's one path, since there may be thousands.
pub view NegativeZones(axis: Axis, height: F64) {
  live zones = source.inconsistent_marks.filter_map(marks => zone(axis, marks, height))

  if not @zones.is_empty() { <path class="negative" d={@zones.join("")}/> }
}

fn zone(axis: Axis, marks: Span, height: F64) -> Text? {
  left = axis.x(axis.viewport.nearest(marks.from - 1))
  right = axis.x(axis.viewport.nearest(marks.to))
  if left == right { return none }
  "M{left.to_fixed(1)},0h{max(right - left, 2.0).to_fixed(1)}V{height}H{left.to_fixed(1)}Z"
}

pub view Grid(plot: Plot) {
  for tick in plot.axis.ticks(source.timeline) {
    <line class="rule" class.strong={tick.is_midnight} x1={tick.x} x2={tick.x} y2={plot.height}/>
  }
  for line in plot.gridlines() {
    <path class="rule" d={paths.line([line.start, line.end])}/>
    if line.start.x < plot.axis.width - 76.0 {
      <text class="total" x={line.start.x + 8.0} y={max(line.start.y - 5.0, 14.0)}>
        {line.total.with_commas()}
      </text>
    }
  }
}
