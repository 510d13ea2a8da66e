.gap { fill: var(--gap-fill) }
.negative { fill: var(--destructive); fill-opacity: 0.14 }
.curve { fill: none; stroke-width: 2.5; stroke-linejoin: round }
.arrived { stroke: var(--queued) }
.departed { stroke: var(--finished) }
.purged { stroke: var(--discarded); stroke-width: 3.5 }
.replayed { stroke: var(--imagined); stroke-width: 2.25; stroke-dasharray: 6 6 }

.rule { stroke: var(--rule) }
.rule.strong { stroke: var(--input); stroke-opacity: 0.6 }
.total { fill: var(--muted-foreground); font-size: 11px }
