// The charts, one above the other on the same time axis.
import page
import ../drawing/axis { Axis }
import ../drawing/plot { Plot }
import ../state/lens
import ../state/source
import ../state/tilt
import ../state/what_if
import ./caliper { Caliper }
import ./curves { Curves, Grid, NegativeZones, ReplayCurve }
import ./flags { Flags }
import ./handling
import ./overview { Overview }
import ./rate_strip { RateStrip }
import ./time_labels { TimeLabels }
import ./words

pub view Chart() {
  // The charts are drawn in real pixels, so that their labels stay readable on a phone.
  var width = 900.0
  live axis = Axis { viewport: lens.viewport, width: @width }

  task follow_width {
    await page.watch_rect("#charts", box => {
      if box is some(found) and found.width > 0.0 { @width = found.width }
    })
  }

  <div id="charts">
    <Legend/>
    <Flags axis={@axis}/>
    <MainChart axis={@axis}/>
    <TimeLabels axis={@axis}/>
    <RateStrip axis={@axis}/>
    <Overview width={@width}/>
  </div>
}

view Legend() {
  <ul class="legend">
    <li class="queued">"Total queued"</li>
    <li class="finished">"Total finished or discarded"</li>
    <li class="discarded">"Mostly discards"</li>
    <li class="backlog">"Backlog"</li>
    if not source.is_consistent { <li class="inconsistent">"Inconsistent"</li> }
    if what_if.replayed is not none {
      <li class="imagined">"Imagined: replay with {words.setting(what_if.setting)} workers"</li>
    }
    <li id="hint">"Drag across the chart to move the caliper"</li>
  </ul>
}

view MainChart(axis: Axis) {
  live height = (axis.width * 0.41).clamp(300.0, 420.0).round()
  live plot = Plot(source.totals, axis, @height, tilt.amount)

  <div
    id="curves"
    tabindex="0"
    role="slider"
    aria-label="Caliper"
    aria-valuemin="0"
    aria-valuemax={lens.viewport.last_mark}
    aria-valuenow={lens.mark}
    aria-valuetext={spoken_reading()}
    on.pointerdown={handling.press(event)}
    on.pointermove={handling.move(event)}
    on.pointerup={handling.lift(event)}
    on.pointercancel={handling.cancel(event)}
    on.wheel={handling.turn_wheel(event)}
    on.keydown={handling.press_key(event)}
  >
    <svg viewBox="0 0 {axis.width} {@height}">
      <Grid plot={@plot}/>
      <NegativeZones axis={axis} height={@height}/>
      <Curves plot={@plot}/>
      if what_if.replayed is some(replayed) { <ReplayCurve plot={@plot} replayed={replayed}/> }
      if tilt.amount > 0.0 { <TiltCaption plot={@plot}/> }
      <Caliper plot={@plot}/>
    </svg>
  </div>
}

fn spoken_reading() -> Text {
  real = "{source.timeline.moment(lens.mark)}: {words.jobs(lens.backlog)}, {words.wait(lens.wait)}"
  replayed = what_if.replayed else return real
  "{real}. In the replay: {words.jobs(replayed.backlog(lens.mark))}, "
    + words.wait(replayed.wait_at(lens.mark))
}

view TiltCaption(plot: Plot) {
  live level = Plot(source.totals, plot.axis, plot.height, 0.0)
  live enlargement = plot.pixels_per_job() / @level.pixels_per_job()

  <text id="tilt-caption" x="10" y={plot.height - 10.0}>
    "Tilted by {words.rate(plot.slope)}. Gaps are {@enlargement.to_fixed(1)}× as tall."
  </text>
}
