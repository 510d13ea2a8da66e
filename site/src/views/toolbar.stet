import ../state/lens
import ../state/source
import ../state/tilt

pub view Toolbar() {
  <header class="row">
    <h2 id="title">{source.title}</h2>
    <span id="period" class="muted">
      {source.timeline.between(lens.viewport.from, lens.viewport.to)}
    </span>
    <label>
      <input type="checkbox" role="switch" checked={tilt.is_on} on.change={tilt.toggle()}/>
      "Tilt away the average rate"
    </label>
  </header>
}
