.heading { display: grid; gap: .6rem }

.legs { list-style: none; padding: 0; max-width: 46rem }
.legs li { position: relative; display: grid; grid-template-columns: 2rem minmax(0, 1fr); gap: .9rem; padding-bottom: 1.4rem; margin: 0 }
.legs li > :global(:first-child) { justify-self: center }
.legs li > div { display: grid; gap: .4rem }
.legs li:not(:last-child)::before {
  content: ""; position: absolute; inset-block: 2.3rem .3rem; inset-inline-start: calc(1rem - 1px);
  border-inline-start: 2px dashed var(--border);
}
.folded {
  padding: .5rem 1rem; border-radius: var(--radius); font-size: .95rem; font-style: italic; color: var(--muted-foreground);
  background: repeating-linear-gradient(135deg, var(--muted) 0 8px, transparent 8px 16px); border: 1px solid var(--border);
}
