.tickets { display: grid; grid-template-columns: repeat(auto-fill, minmax(5.75rem, 1fr)); gap: 0.4rem; padding: 0; list-style: none; max-width: none }
.tickets li { display: grid; margin: 0; padding: 0.4rem 0.6rem; border: 1px dashed var(--border); border-radius: var(--radius); color: var(--muted-foreground); font-size: 1.15rem }
.tickets small { font-size: 0.75rem }
.tickets .counts { border: 1px solid transparent; color: var(--foreground); background: color-mix(in srgb, var(--deal) 14%, transparent) }
.tickets .counts.past { background: var(--muted) }
