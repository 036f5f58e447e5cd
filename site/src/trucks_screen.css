.week { padding: 0; list-style: none; max-width: none }
.week > li { display: grid; grid-template-columns: 8.5rem minmax(0, 1fr); gap: 0.5rem 1rem; margin: 0; padding: 0.75rem; border-top: 1px solid var(--border) }
.week > .today { background: color-mix(in srgb, var(--deal) 7%, transparent); box-shadow: inset 3px 0 var(--deal) }
h2 small { display: block; font-weight: normal; color: var(--muted-foreground) }

.hauls { display: grid; grid-template-columns: repeat(auto-fill, minmax(min(100%, 19rem), 1fr)); gap: 0.5rem }
.haul { display: flex; align-items: center; gap: 0.75rem; padding: 0.45rem 0.75rem; border: 1px solid var(--border); border-radius: var(--radius); background: var(--card); color: inherit; text-decoration: none }
.haul:hover { border-color: var(--deal) }
.haul > b { min-width: 2ch; font: 700 1.5rem var(--font-heading); color: var(--deal); text-align: end }

@media (width < 40rem) {
  .week > li { grid-template-columns: minmax(0, 1fr) }
  .hauls:empty { display: none }
  h2 { display: flex; justify-content: space-between; align-items: baseline }
}
