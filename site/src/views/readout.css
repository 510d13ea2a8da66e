#readout { display: grid; gap: 0.6rem; align-content: start }
dl { display: block; margin: 0 }
dl div { display: flex; gap: 0.5rem; align-items: baseline; justify-content: space-between }
dd { margin: 0 }

.readings dt { white-space: nowrap }
.readings dd { font-size: 1.3rem; font-weight: 650; letter-spacing: -0.02em; text-align: end }

/* Two lines are kept for the sentence, so that nothing jumps as the caliper is dragged. */
p { min-height: 2lh; margin: 0 }

#replay-reading { padding: 0.4rem 0.6rem; border: 1.5px dashed var(--imagined); border-radius: 8px }
#replay-reading h3 { margin: 0 0 0.2rem; color: var(--imagined); font: inherit; font-size: 0.8rem; font-weight: 600 }
#replay-reading dd { font-weight: 650 }

.sum { padding-top: 0.6rem; border-top: 1px solid var(--rule); font-size: 0.8rem }
