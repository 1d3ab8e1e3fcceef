.tale { display: grid; grid-template-columns: minmax(0, 1fr); gap: 1.6rem; width: 100%; max-width: 62rem; margin-inline: auto; padding: clamp(1.1rem, 5vw, 3.5rem); background: var(--paper) }
.title-page { display: grid; gap: .6rem; justify-items: center; padding-bottom: 2rem; text-align: center; border-bottom: 2px dashed var(--border) }
h1 { font-size: clamp(2rem, 6vw, 3.1rem); line-height: 1.1 }
.byline, .the-end { font: italic 1.25rem var(--font-heading); color: var(--muted-foreground); text-align: center; overflow-wrap: anywhere }

.passage { display: grid; margin: 0; gap: .5rem 2.5rem; scroll-margin-top: 6rem }
.passage:target { background: var(--muted); box-shadow: 0 0 0 .7rem var(--muted); border-radius: 2px }
.margin { display: flex; flex-wrap: wrap; align-items: center; gap: .3rem .8rem; font-size: .85rem; overflow-wrap: anywhere }
.note { padding-inline-start: .5rem; border-inline-start: 3px solid; color: var(--yarn) }
.note.opens { border-inline-start-style: dotted }
.credit { --gap: .3rem; min-height: 1.75rem }
.applause { color: var(--muted-foreground); background: none }
.applause:is(:hover, :disabled, [aria-pressed=true]) { color: var(--primary-text); opacity: 1 }
.applause[aria-pressed=true] :global(svg) { fill: currentColor }
.keepsakes { justify-content: center }

@media (min-width: 48rem) {
  .passage { grid-template-columns: minmax(0, 1fr) 14rem }
  .margin { flex-flow: column; align-items: start }
}

@media print {
  .tale { padding: 0; border: 0; box-shadow: none }
  button { display: none }
}
