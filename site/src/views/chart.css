/* A finger that goes up or down still scrolls the page. */
#curves { background: var(--paper); border-radius: 8px; cursor: ew-resize; touch-action: pan-y }
#hint { font-style: italic }

@media (width >= 50rem) {
  #hint { margin-inline-start: auto }
}

#tilt-caption { fill: var(--foreground); font-size: 12px; font-weight: 600 }
