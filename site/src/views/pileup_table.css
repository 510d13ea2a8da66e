header { align-items: center; margin-bottom: 0.6rem }
label { display: flex; gap: 0.5rem; align-items: center; font-weight: normal; white-space: nowrap }
select { width: auto }

#pileups :global(tr) { --row-background: var(--card) }
#pileups :global(tr:has([aria-current="true"])) { --row-background: var(--muted) }

.replayed { display: block; white-space: normal }
.replayed span { white-space: nowrap }
.imagined, #replay-note { color: var(--imagined) }
#replay-note { max-width: none; margin: 0.6rem 0 0; font-size: 0.85rem }
