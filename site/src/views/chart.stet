// The charts, one above the other on the same time axis.
import page
import ../drawing/axis { Axis }
import ../drawing/plot { Plot }
import ../state/lens
import ../state/source
import ./curves { Curves, Grid }

pub view Chart() {
  // The charts are drawn in real pixels, so that their labels stay readable on a phone.
  var width = 900.0
  live axis = Axis { viewport: lens.viewport, width: @width }

  task follow_width {
    await page.watch_rect("#charts", box => {
      if box is some(found) and found.width > 0.0 { @width = found.width }
    })
  }

  <div id="charts">
    <Legend/>
    <MainChart axis={@axis}/>
    <TimeLabels axis={@axis}/>
  </div>
}

view Legend() {
  <ul class="legend">
    <li class="queued">"Total queued"</li>
    <li class="finished">"Total finished or discarded"</li>
    <li class="backlog">"Backlog"</li>
  </ul>
}

view MainChart(axis: Axis) {
  live height = (axis.width * 0.44).clamp(300.0, 420.0).round()
  live plot = Plot(source.totals, axis, @height, 0.0)

  <svg id="curves" viewBox="0 0 {axis.width} {@height}" role="img" aria-label="Running totals">
    <Grid plot={@plot}/>
    <Curves plot={@plot}/>
  </svg>
}

view TimeLabels(axis: Axis) {
  <svg class="times" viewBox="0 0 {axis.width} 22" aria-hidden="true">
    for tick in axis.ticks(source.timeline) {
      <text class.day={tick.is_midnight} x={tick.x} y="16">{tick.label}</text>
    }
  </svg>
}
