.subject, .author, .reporters { white-space: normal; overflow-wrap: anywhere }
.detail { display: block; font-size: .8125rem }
.reporters { display: grid; gap: .75rem; margin: 0; padding: 0; list-style: none }
.reporters li { margin: 0 }
