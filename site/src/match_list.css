.matches > li { position: relative; display: grid; grid-template-columns: 1.5fr 1.1fr 1.1fr 1fr; gap: 0.5rem 1.5rem; align-items: center }
.matches > li:hover { background: var(--muted) }
.matches a::after { content: ""; position: absolute; inset: 0 }
.matches .meter { margin-top: 0.3rem; --tone: var(--deal) }
@media (width < 48rem) { .matches > li { grid-template-columns: 1fr 1fr; align-items: start } }
