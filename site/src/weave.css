figure { display: grid; grid-template-columns: minmax(0, 1fr); gap: 1.2rem; margin: 0; padding-top: 2rem; border-top: 2px dashed var(--border); break-inside: avoid }
figcaption { text-align: center }

svg { display: block; width: 100%; max-width: calc(var(--length) * 5rem); margin-inline: auto }
line { stroke: var(--border); stroke-width: 2; stroke-dasharray: 5 4 }
path { fill: none; stroke: var(--yarn); stroke-width: 3.5 }
circle { fill: var(--paper); stroke: var(--muted-foreground) }
text { fill: var(--foreground); font-size: 14px; text-anchor: middle; dominant-baseline: central }

ul { display: grid; grid-template-columns: repeat(auto-fit, minmax(min(14rem, 100%), 1fr)); gap: .8rem 1.5rem; padding: 0; list-style: none }
li { display: grid; align-content: start; margin: 0; padding-inline-start: .7rem; border-inline-start: 4px solid var(--yarn); overflow-wrap: anywhere }
strong { font: 600 1.05rem/1.3 var(--font-heading) }
a { color: inherit }

@media screen {
  .loom { overflow-x: auto }
  svg { min-width: calc(var(--length) * 2rem) }
}

/* The drawing shrinks to fit the page, so its numbers grow with its length, and its lines keep their width. */
@media print {
  .crowded { overflow: visible; padding-bottom: 1.5rem }
  .crowded :is(line, path, circle) { vector-effect: non-scaling-stroke }
  .crowded line { stroke-width: 1; stroke-dasharray: none }
  .crowded path { stroke-width: 2 }
  .crowded text { font-size: calc(var(--length) * 1.2px); transform: translateY(calc(14px + .8em)) }
  .crowded text:not(.landmark) { display: none }
}
