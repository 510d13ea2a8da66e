.terms { display: grid; grid-template-columns: repeat(auto-fit, minmax(9rem, 1fr)); gap: 0.75rem 1.5rem }
.term { display: grid; gap: 0.15rem; align-content: start; overflow-wrap: anywhere }
.term span { color: var(--muted-foreground); font-size: 0.875rem; font-weight: normal }
.term :is(strong, input) { font-size: 1.4rem; font-weight: 650; line-height: 2.25rem }
.term input { height: 2.25rem; max-width: 11rem }
.queued { color: var(--queued) }
.finished { color: var(--finished) }
.discarded { color: var(--discarded) }
#balance p { margin: 0.6rem 0 0; overflow-wrap: anywhere }

#inconsistency {
  display: flex;
  flex-wrap: wrap;
  gap: 0.75rem;
  align-items: center;
  padding: 0.75rem 1.25rem;
  color: var(--destructive);
  background: var(--destructive-soft);
  border: 1px solid currentColor;
  border-radius: 14px;
}
#inconsistency p { flex: 1 1 16rem; max-width: none; margin: 0 }
#inconsistency button { background: var(--card) }
