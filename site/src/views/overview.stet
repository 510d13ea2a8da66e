// The backlog over all of the counts, with a frame around the part that's on show.
import icons { Icon }
import widgets/range_slider { Range }
import ../drawing/axis { Axis }
import ../drawing/paths { Point }
import ../drawing/plot { marks_to_draw }
import ../drawing/viewport { Viewport }
import ../state/lens
import ../state/source
import ./curves { NegativeZones }
import ./time_labels { TimeLabels }
import ./touch
import ./words

const height = 52.0

pub view Overview(width: F64) {
  live axis = Axis { viewport: Viewport.whole(source.totals.last_mark()), width }
  live marks = marks_to_draw(@axis, mark => source.totals.backlog(mark))
  live peak = max(@marks.map(mark => source.totals.backlog(mark)).max() else 0, 0)
  live left = @axis.x(lens.viewport.from)

  // While the frame is being dragged, this is how many minutes into it the pointer took hold.
  var grip: Int? = none

  fn take_hold(event: PointerEvent) {
    if event.button != 0 { return }
    into = @axis.viewport.mark_at(event.x / event.width) - lens.viewport.from
    @grip = if 0 <= into <= lens.viewport.length() { into } else { lens.viewport.length() / 2 }
    touch.press(event, () => move_frame(event))
  }

  fn move_frame(event: PointerEvent) {
    into = @grip else return
    lens.pan(@axis.viewport.mark_at(event.x / event.width) - into - lens.viewport.from)
  }

  fn let_go(event: PointerEvent) {
    touch.lift(event, () => move_frame(event))
    @grip = none
  }

  <div class="row">
    <p class="legend" id="peak">"Whole backlog, up to {words.jobs(@peak)}"</p>
    <ZoomButtons/>
  </div>
  <svg
    id="overview"
    viewBox="0 0 {width} {height}"
    role="img"
    aria-labelledby="peak"
    on.pointerdown={take_hold(event)}
    on.pointermove={if @grip is not none { touch.drag(event, () => move_frame(event)) }}
    on.pointerup={let_go(event)}
    on.pointercancel={@grip = none}
  >
    <NegativeZones axis={@axis} height={height}/>
    <path class="skyline" d={paths.area(skyline(@axis, @marks, @peak), height)}/>
    <rect
      class="frame"
      x={@left}
      y="1"
      width={max(@axis.x(lens.viewport.to) - @left, 1.0)}
      height={height - 2.0}
      rx="3"
    />
  </svg>
  <Ends/>
  <TimeLabels axis={@axis}/>
}

fn skyline(axis: Axis, marks: [Size], peak: Int) -> List<Point> {
  scale = (height - 6.0) / F64(max(peak, 1))
  marks.map(mark => Point { x: axis.x(mark), y: height - F64(source.totals.backlog(mark)) * scale })
}

view ZoomButtons() {
  <div class="row end zoom">
    <button
      class="icon small ghost"
      aria-label="Zoom out"
      data-tip="Zoom out"
      disabled={lens.viewport.is_whole()}
      on.click={lens.zoom(0.5, lens.mark)}
    >
      <Icon name={icons.zoom_out}/>
    </button>
    <button
      class="icon small ghost"
      aria-label="Zoom in"
      data-tip="Zoom in"
      disabled={lens.viewport.is_narrowest()}
      on.click={lens.zoom(2.0, lens.mark)}
    >
      <Icon name={icons.zoom_in}/>
    </button>
    <button class="small" disabled={lens.viewport.is_whole()} on.click={lens.show_all()}>
      "Show all"
    </button>
  </div>
}

// The slider needs a var of its own, which follows the viewport.
view Ends() {
  live shown = Range { low: lens.viewport.from, high: lens.viewport.to }
  var range = @shown

  task follow {
    restart on @shown

    @range = @shown
  }

  fn apply() {
    lens.show(Viewport(@range.low, @range.high - @range.low, lens.viewport.last_mark))
    @range = @shown
  }

  <range_slider.Slider
    class="ends"
    aria-label="Time on show"
    low_label="First minute on show"
    high_label="Last minute on show"
    max={lens.viewport.last_mark}
    value={edit @range}
    on.input={apply()}
  />
}
