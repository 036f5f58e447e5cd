.site { position: relative; display: grid; gap: 0.7rem; grid-template-rows: auto 1fr; padding: 1rem; border-top: 3px solid var(--tone) }
.site:hover { border-color: var(--tone) }
.site .two-lines { align-content: start }
h3 { font: 700 1.2rem var(--font-heading) }
h3 a { color: inherit; text-decoration: none }
h3 a::after { content: ""; position: absolute; inset: 0 }
.site > *, h3 { margin: 0 }
