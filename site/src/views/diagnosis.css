#diagnosis { display: flex; flex-direction: column; gap: 0.6rem }
#diagnosis :global(.badge) { align-self: start; font-size: 1rem; padding: 0.25rem 0.7rem }
header { --gap: 0.25rem }
h2 { flex: 1 }
p { margin: 0 }
.advice, .burst, .holes, .stop { font-size: 0.85rem }

.arrivals { --bar: var(--queued) }
.work { --bar: var(--finished) }
.gauge p { display: flex; gap: 0.5rem; justify-content: space-between }
.track { position: relative; height: 10px; margin: 0.4rem 0 0.25rem; background: var(--rule); border-radius: 5px }
.bar { height: 100%; background: var(--bar); border-radius: 5px; transition: width 0.3s }
.notch { position: absolute; top: -3px; width: 2px; height: 16px; margin-left: -1px; background: currentColor }
