.stitches { display: flex; gap: min(5px, 1%); padding-block: 4px }
.stitches span { flex: 1; height: 5px; border-radius: 2px; background: var(--border); transform: skewX(-30deg) }
.stitches .sewn { background: var(--primary) }
.stitches .sewing { background: repeating-linear-gradient(115deg, var(--primary) 0 3px, var(--border) 3px 7px) }

.facts { display: flex; flex-wrap: wrap; gap: .15rem .65rem; font-size: .8125rem; color: var(--muted-foreground) }
.facts span { display: inline-flex; align-items: center; gap: .25rem }
.standing { flex: 1; min-width: 0; overflow-wrap: anywhere }
