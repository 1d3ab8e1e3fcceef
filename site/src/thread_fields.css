fieldset { display: grid; gap: .5rem; padding: 0; border: 0 }
legend { margin-bottom: .4rem; padding: 0 }

.thread-row { display: grid; grid-template-columns: minmax(0, 1fr) 5.5rem; place-items: center; gap: .4rem }
.choice { justify-self: stretch; display: flex; align-items: center; gap: .7rem; width: auto; padding: .6rem .8rem; border: 1px solid var(--border); border-inline-start-width: 5px; border-radius: var(--radius); cursor: pointer }
.choice:has(:disabled) { cursor: default; color: var(--muted-foreground) }
.choice span { display: grid; overflow-wrap: anywhere }
.thread { border-inline-start-color: var(--yarn); background: var(--paper) }
.thread:has(:checked) { border-color: var(--yarn); background: color-mix(in oklab, var(--yarn) 9%, var(--paper)) }
.thread strong { font: 600 1.1rem/1.3 var(--font-heading) }
