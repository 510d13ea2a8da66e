#overview { margin-top: 0.25rem; background: var(--paper); border-radius: 4px; cursor: grab; touch-action: pan-y }
#overview:active { cursor: grabbing }

.skyline { fill: var(--gap-fill); stroke: light-dark(#b9820f, #e0ac42); stroke-linejoin: round }
.frame { fill: currentColor; fill-opacity: 0.05; stroke: currentColor; stroke-width: 1.5 }
.zoom { --gap: 0.25rem }

/* The thumbs' inner edges point at the values, so each overhangs the chart by its own width. */
@media (width >= 50rem) {
  .ends { width: calc(100% + 32px); max-width: none; margin-inline: -16px }
}
