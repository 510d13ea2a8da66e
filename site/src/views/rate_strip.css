svg { margin-bottom: 0.6rem; background: var(--paper); border-radius: 4px }
path { fill: none; stroke-width: 1.25; stroke-linejoin: round }
path.queued { stroke: var(--queued) }
path.finished { stroke: var(--finished) }
path.discarded { fill: var(--discarded); fill-opacity: 0.75 }
line { stroke: currentColor; stroke-dasharray: 2 4; stroke-opacity: 0.45 }
