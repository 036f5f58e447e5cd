ol { display: grid; grid-template-columns: repeat(auto-fill, minmax(8.5rem, 1fr)); gap: 0.4rem; padding: 0; list-style: none; max-width: none }
li { display: grid; margin: 0; padding: 0.4rem 0.6rem; border-radius: var(--radius); font-size: 1.15rem; background: color-mix(in srgb, var(--fill) 12%, transparent) }
li small { grid-column: 1 / 3; font-size: 0.75rem }
li button { align-self: center; justify-self: end; margin-inline-end: -0.4rem }
