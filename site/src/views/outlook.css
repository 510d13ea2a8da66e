#outlook { display: grid; gap: 0.6rem; padding-top: 0.6rem; border-top: 1px solid var(--rule); font-size: 0.85rem }
#outlook > div { display: grid; gap: 0.25rem; justify-items: start }
h3 { margin: 0; font: inherit; font-weight: 650 }
p { margin: 0 }
