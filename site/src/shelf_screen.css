li { position: relative; border-inline-start: 6px solid var(--primary); overflow-wrap: anywhere }
h2 a::after { content: ""; position: absolute; inset: 0 }
.opening { font: italic 1.05rem/1.5 var(--font-heading) }
