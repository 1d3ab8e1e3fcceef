.subject, .reporters { white-space: normal; overflow-wrap: anywhere }
.detail { display: block; font-size: .8125rem }
.reporters { display: grid; gap: .75rem; margin: 0; padding: 0; list-style: none }
.reporters li { margin: 0 }
.subject, .reporters { padding-block: .4rem }
.subject button { margin-top: .25rem }
.words { max-width: 34rem; margin-top: .5rem; padding-inline-start: .7rem; border-inline-start: 3px solid var(--border); font-weight: normal }
.words p { margin: 0 }
.words .prose { font-size: 1.05rem }
