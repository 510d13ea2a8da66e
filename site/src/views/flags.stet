// A labeled bar over each pileup that's on show.
import ../drawing/axis { Axis }
import ../queue/causes { Cause }
import ../queue/findings { Finding }
import ../queue/pileups { Pileup }
import ../state/lens
import ../state/source
import ./labels { label_for }

// `label_x` is none if the label would run into the one before it.
data Flag { pileup: Pileup, cause: Cause, label: Text, left: F64, width: F64, label_x: F64? }

fn lay_out(findings: [Finding], axis: Axis) -> List<Flag> {
  var flags = List<Flag>()
  var taken = 0.0
  for finding in findings {
    left = axis.x(axis.viewport.nearest(finding.pileup.start()))
    right = axis.x(axis.viewport.nearest(finding.pileup.end()))
    if left == right { continue }
    cause = finding.cause
    label: Text = if cause == :both and axis.width < 500.0 { "Both" } else { label_for(cause) }
    half_label = F64(label.size) * 3.5 + 3.0
    middle = max(min((left + right) / 2.0, axis.width - half_label), half_label)
    label_x: F64? = if middle - half_label >= taken { middle } else { none }
    if label_x is not none { taken = middle + half_label }
    flags.push(Flag {
      pileup: finding.pileup,
      cause,
      label,
      left,
      width: max(right - left, 3.0),
      label_x,
    })
  }

  flags
}

pub view Flags(axis: Axis) {
  <svg id="flags" viewBox="0 0 {axis.width} 24" role="group" aria-label="The pileups on show">
    for flag in lay_out(source.findings, axis) key flag.pileup.peak {
      <g
        class="cause-{flag.cause.name}"
        role="button"
        tabindex={if flag.label_x is none { -1 } else { 0 }}
        aria-label="{label_for(flag.cause)}, from {source.timeline.moment(flag.pileup.start())}"
        on.click={lens.show_pileup(flag.pileup)}
        on.keydown.enter={lens.show_pileup(flag.pileup)}
        on.keydown.space.prevent={lens.show_pileup(flag.pileup)}
      >
        <rect x={flag.left} y="18" width={flag.width} height="4" rx="2"/>
        if flag.label_x is some(x) { <text x={x} y="13">{flag.label}</text> }
      </g>
    }
  </svg>
}
