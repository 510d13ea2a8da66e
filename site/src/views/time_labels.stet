import ../drawing/axis { Axis }
import ../state/source

pub view TimeLabels(axis: Axis) {
  <svg class="times" viewBox="0 0 {axis.width} 22" aria-hidden="true">
    for tick in axis.ticks(source.timeline) {
      <text class.day={tick.is_midnight} x={tick.x} y="16">{tick.label}</text>
    }
  </svg>
}
