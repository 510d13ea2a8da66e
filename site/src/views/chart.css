/* A finger that goes up or down still scrolls the page. */
#curves { background: var(--paper); border-radius: 8px; cursor: ew-resize; touch-action: pan-y }
#hint { margin-inline-start: auto; font-style: italic }

.times text { fill: var(--muted-foreground); font-size: 12px; text-anchor: middle }
.times .day { fill: var(--foreground); font-weight: 600 }

#tilt-caption { fill: var(--foreground); font-size: 12px; font-weight: 600 }
