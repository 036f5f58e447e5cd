.amount { --tone: var(--deal); gap: 0.25rem; min-width: 8rem }
