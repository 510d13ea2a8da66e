@import "stet/look";

@palette { color: #0d7680; gray: warm; buttons: ink }

/* Orange always means jobs coming in, and teal means jobs going out. */
:root {
  --queued: light-dark(#c9480c, #ff9558);
  --finished: light-dark(#0b7480, #4cc9d4);
  --discarded: light-dark(#b0247f, #f583c9);
  --imagined: light-dark(#2850d8, #93b0ff);
  --gap-fill: light-dark(#f7b73c66, #f7b73c3d);
  --desk: light-dark(#f4f0e8, #141311);
  --paper: light-dark(#fcfaf5, #201e1b);
  --rule: light-dark(#e8e2d5, #35322d);
  --font-heading: "Iowan Old Style", Charter, Georgia, serif;
}

html, body { background: var(--desk); font-variant-numeric: tabular-nums }

main {
  display: grid;
  grid-template-columns: minmax(0, 1fr);
  gap: 1rem;
  max-width: 86rem;
  margin-inline: auto;
  padding: 1rem clamp(0.5rem, 2.5vw, 2rem) 3rem;
}

.masthead { display: flex; flex-wrap: wrap; gap: 0.75rem; align-items: center; justify-content: space-between }
.masthead h1 { font-size: 1.75rem }

.panel {
  padding: 1rem clamp(0.75rem, 3vw, 1.4rem);
  background: var(--card);
  border: 1px solid var(--rule);
  border-radius: 14px;
}

.panel h2 { font-size: 1.15rem }

.bench { display: grid; grid-template-columns: minmax(0, 1fr); gap: 1rem }
.beside { display: grid; grid-template-columns: repeat(auto-fit, minmax(17rem, 1fr)); gap: 1rem }

@media (width >= 62rem) {
  .bench { grid-template-columns: minmax(0, 1fr) 19.5rem }
  .beside { grid-template-rows: auto 1fr }
}

/* The chart stays in sight beside a long explanation, whose buttons change it. */
@media (width >= 62rem) and (height >= 40rem) {
  .bench > .panel { position: sticky; top: 0.5rem; align-self: start }
}

#charts svg { display: block; width: 100%; user-select: none }

.legend {
  display: flex;
  flex-wrap: wrap;
  gap: 0 1rem;
  margin: 0.4rem 0;
  padding: 0;
  color: var(--muted-foreground);
  font-size: 0.78rem;
  list-style: none;
}
.legend li { display: flex; gap: 0.4rem; align-items: center; margin: 0 }
.legend li[class]::before { content: ""; width: 14px; height: 3px; border-radius: 2px }
.legend .queued::before { background: var(--queued) }
.legend .finished::before { background: var(--finished) }
.legend .discarded::before { background: var(--discarded) }
.legend li.backlog::before { height: 10px; background: var(--gap-fill) }
.legend li.imagined { color: var(--imagined); font-weight: 600 }
.legend li.imagined::before { width: 20px; height: 0; border-top: 3px dashed; border-radius: 0 }
.legend li.inconsistent::before { height: 10px; background: var(--destructive); opacity: 0.25 }

.cause-surge { color: var(--queued) }
.cause-slowdown { color: var(--finished) }
.cause-both { color: light-dark(#6b3fc4, #bda2ff) }
.cause-unclear, .cause-earlier { color: var(--muted-foreground) }
.badge { background: color-mix(in srgb, currentColor 9%, transparent); font-weight: 600 }
