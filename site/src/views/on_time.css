#on-time { margin: 0.5rem 0 0; padding-top: 0.6rem; border-top: 1px solid var(--rule) }
.imagined { color: var(--imagined); font-weight: 600 }
