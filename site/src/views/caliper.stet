// The caliper has an upright arm for the backlog, and another that follows one job's place in the
// queue from its arrival to its departure. Tilting slants that arm along with the gridlines.
import ../drawing/paths { Point }
import ../drawing/plot { Plot }
import ../drawing/tags
import ../state/lens
import ../state/source
import ./words

pub view Caliper(plot: Plot) {
  live mark = F64(lens.mark)
  live place = source.totals.arrived[lens.mark]
  live corner = plot.point(@mark, @place)
  live foot = plot.point(@mark, source.totals.departed[lens.mark])
  live tip = plot.point(@mark + F64(lens.wait.seconds()) / 60.0, @place)

  // The wait's tag goes halfway along the part of its arm that's on show.
  live minutes_on_show = min(F64(lens.wait.seconds()) / 60.0, F64(plot.axis.viewport.to) - @mark)
  live halfway = plot.point(@mark + @minutes_on_show / 2.0, @place)

  <g class.inconsistent={lens.wait is :unknown}>
    <line class="guide" x1={@corner.x} x2={@corner.x} y2={plot.height}/>
    <path id="backlog-arm" class="arm" d={paths.line([@foot, @corner])}/>
    <path class="arm" d="M{@foot.x - 6.0},{@foot.y}h12"/>
    if lens.wait.seconds() > 0 {
      <path
        id="wait-arm"
        class="arm"
        class.open={lens.wait is :at_least(_)}
        d={paths.line([@corner, @tip])}
      />
      if lens.wait is :about(_) { <path class="arm" d="M{@tip.x},{@tip.y - 6.0}v12"/> }
    }
    <Tags plot={plot} corner={@corner} foot={@foot} halfway={@halfway}/>
    <circle class="handle" cx={@corner.x} cy={@corner.y} r="6"/>
  </g>
}

view Tags(plot: Plot, corner: Point, foot: Point, halfway: Point) {
  live limit = Point { x: plot.axis.width, y: plot.height }
  live middle = Point { ..corner, y: (corner.y + foot.y) / 2.0 }
  live wait_tag = if lens.wait.seconds() > 0 {
    some(tags.for_wait(words.wait(lens.wait), corner, halfway, @limit))
  } else {
    none
  }

  if @wait_tag is some(tag) { <Label tag={tag}/> }
  <Label tag={tags.for_backlog(words.jobs(lens.backlog), @middle, @wait_tag, @limit)}/>
}

view Label(tag: tags.Tag) {
  <g class="tag" transform="translate({tag.left} {tag.top})">
    <rect width={tag.width} height={tags.height} rx={tags.height / 2.0}/>
    <text x={tag.width / 2.0} y="16.5">{tag.text}</text>
  </g>
}
