.desk { display: grid; gap: 1.5rem 2rem; align-items: start; max-width: none }
@media (min-width: 56rem) { .desk { grid-template-columns: minmax(0, 1fr) 21rem } }

.sheet { display: grid; gap: .5rem; padding: clamp(1rem, 3vw, 2rem); background: var(--paper) }
.last-passage { display: grid; gap: .4rem; margin-bottom: 1rem; padding-bottom: 1.5rem; border-bottom: 2px dashed var(--border) }
textarea { min-height: 13rem; max-height: none; padding: .75rem 1rem }
.size { justify-self: end }
.size.danger { color: var(--destructive); font-weight: 600 }
aside { --gap: 1.4rem }
