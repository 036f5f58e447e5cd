ol, form { max-width: 40rem }
ol { display: grid; gap: 0.75rem; padding: 0; list-style: none }
li { display: grid; grid-template-columns: auto minmax(0, 1fr); gap: 0.75rem; margin: 0; align-items: start }
li > div { display: grid; gap: 0.35rem; justify-items: start; padding-top: 0.35rem }
.bubble { padding: 0.5rem 0.75rem; border-radius: 0 0.75rem 0.75rem; background: var(--muted) }
.recipient { margin: 0 }
