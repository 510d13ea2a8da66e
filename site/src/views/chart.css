/* A finger that goes up or down still scrolls the page. */
#curves { background: var(--paper); border-radius: 8px; cursor: ew-resize; touch-action: pan-y }
#hint { margin-inline-start: auto; font-style: italic }

#tilt-caption { fill: var(--foreground); font-size: 12px; font-weight: 600 }
