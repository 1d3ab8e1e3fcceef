input { width: 100%; max-width: 32rem }

li { position: relative }
h2 a::after { content: ""; position: absolute; inset: 0 }
.excerpt { font: 1.05rem/1.5 var(--font-heading); overflow-wrap: anywhere }
