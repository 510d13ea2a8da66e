// The caliper has an upright arm for the backlog, and another that follows one job's place in the
// queue from its arrival to its departure. Tilting slants that arm along with the gridlines.
import ../drawing/paths { Point }
import ../drawing/plot { Plot }
import ../state/lens
import ../state/source
import ./words

const tag_height = 24.0
const tag_margin = 10.0

pub view Caliper(plot: Plot) {
  live mark = F64(lens.mark)
  live place = source.totals.arrived[lens.mark]
  live corner = plot.point(@mark, @place)
  live foot = plot.point(@mark, source.totals.departed[lens.mark])
  live tip = plot.point(@mark + F64(lens.wait.seconds()) / 60.0, @place)

  // The wait's tag goes halfway along the part of its arm that's on show.
  live minutes_on_show = min(F64(lens.wait.seconds()) / 60.0, F64(plot.axis.viewport.to) - @mark)
  live halfway = plot.point(@mark + @minutes_on_show / 2.0, @place)

  <g class.inconsistent={lens.wait is :unknown}>
    <line class="guide" x1={@corner.x} x2={@corner.x} y2={plot.height}/>
    <path id="backlog-arm" class="arm" d={paths.line([@foot, @corner])}/>
    <path class="arm" d="M{@foot.x - 6.0},{@foot.y}h12"/>
    if lens.wait.seconds() > 0 {
      <path
        id="wait-arm"
        class="arm"
        class.open={lens.wait is :at_least(_)}
        d={paths.line([@corner, @tip])}
      />
      if lens.wait is :about(_) { <path class="arm" d="M{@tip.x},{@tip.y - 6.0}v12"/> }
      <Tag
        plot={plot}
        text={words.wait(lens.wait)}
        center={Point { ..@halfway, y: @halfway.y - 20.0 }}
      />
    }
    <BacklogTag plot={plot} corner={@corner} foot={@foot}/>
    <circle class="handle" cx={@corner.x} cy={@corner.y} r="6"/>
  </g>
}

// The tag goes to the right of its arm if there's room, and always below the other arm's tag.
view BacklogTag(plot: Plot, corner: Point, foot: Point) {
  live text = words.jobs(lens.backlog)
  live offset = tag_width(@text) / 2.0 + tag_margin
  live x = if corner.x + 2.0 * @offset < plot.axis.width {
    corner.x + @offset
  } else {
    corner.x - @offset
  }

  <Tag
    plot={plot}
    text={@text}
    center={Point { x: @x, y: max((corner.y + foot.y) / 2.0, corner.y + tag_height) }}
  />
}

fn tag_width(text: Str) -> F64 { F64(text.size) * 6.6 + 20.0 }

view Tag(plot: Plot, text: Str, center: Point) {
  live width = tag_width(text)
  live left = max(min(center.x - @width / 2.0, plot.axis.width - @width - 2.0), 2.0)
  live top = max(min(center.y - tag_height / 2.0, plot.height - tag_height - 2.0), 2.0)

  <g class="tag" transform="translate({@left} {@top})">
    <rect width={@width} height={tag_height} rx={tag_height / 2.0}/>
    <text x={@width / 2.0} y="16.5">{text}</text>
  </g>
}
