.balance { display: grid; gap: 0.4rem; font-variant-numeric: tabular-nums }
.balance > div { display: grid; grid-template-columns: minmax(0, 1fr) 8.25rem minmax(0, 1fr); gap: 0.75rem }
.balance > div > span { display: flex; align-items: center; gap: 0.4rem }
.available { flex-direction: row-reverse }
i { flex: none; height: 1.1rem; border-radius: 2px; background: var(--tone) }
