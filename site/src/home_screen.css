.cards { display: grid; grid-template-columns: repeat(auto-fill, minmax(min(100%, 17rem), 1fr)); gap: 1rem }
.to-review:empty { display: none }

.steps { padding: 0; list-style: none; max-width: none; counter-reset: step }
.steps li { display: grid; gap: 0.25rem; align-content: start; margin: 0 }
.steps li::before { counter-increment: step; content: counter(step); font: 700 1.75rem var(--font-heading); color: var(--dig) }
.steps p { color: var(--muted-foreground) }
.to-review li { column-gap: 1.25rem }
.to-review small { white-space: normal }
