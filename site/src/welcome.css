.hero { display: grid; grid-template-columns: repeat(auto-fit, minmax(min(21rem, 100%), 1fr)); gap: 2rem 3rem; align-items: center; padding-block: clamp(0rem, 4vw, 3rem) }
h1 { margin: 0; font-size: clamp(2.4rem, 6vw, 4rem); line-height: 1.05 }
.threads { justify-content: center; gap: .2rem 1.5rem }
.threads span { font: italic 1.05rem var(--font-heading); color: var(--yarn) }

ol { display: grid; grid-template-columns: repeat(auto-fit, minmax(14rem, 1fr)); gap: 1.2rem 2rem; padding: 0; list-style: none; counter-reset: step }
li { margin: 0; color: var(--muted-foreground); counter-increment: step }
strong { display: block; font: 600 1.15rem/1.6 var(--font-heading); color: var(--foreground) }
strong::before { content: counter(step) ". "; color: var(--primary-text) }
