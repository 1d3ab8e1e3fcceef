.desk { display: grid; grid-template-columns: minmax(0, 1fr); gap: 1rem 2rem; align-items: start; max-width: none }
.card { margin: 0; padding: clamp(1rem, 3vw, 1.5rem); background: var(--paper) }
.last-passage { display: grid; gap: .4rem; border-top: 2px dashed var(--muted-foreground); border-start-start-radius: 0; border-start-end-radius: 0 }
.last-passage > .row { justify-content: space-between }

textarea { min-height: 11rem; max-height: none; padding: .75rem 1rem }
.size { display: block; margin-top: .3rem; text-align: end }
.size.danger { color: var(--destructive); font-weight: 600 }

@media (min-width: 56rem) {
  .desk { grid-template: auto 1fr / minmax(0, 1fr) 21rem }
  aside { grid-area: 1 / 2 / span 2 }
}
