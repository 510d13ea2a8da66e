.inconsistent { color: var(--destructive) }

.guide { stroke: currentColor; stroke-dasharray: 2 4; stroke-opacity: 0.45 }
.arm { fill: none; stroke: currentColor; stroke-width: 2; stroke-linecap: round }
.arm.open { stroke-dasharray: 5 6 }
.handle { fill: var(--paper); stroke: currentColor; stroke-width: 2.5 }

.tag rect { fill: currentColor }
.tag text { fill: var(--paper); font-size: 13px; font-weight: 600; text-anchor: middle }
