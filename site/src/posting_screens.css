.posting { max-width: 48rem }
.toned { color: var(--tone); border-color: color-mix(in srgb, var(--tone) 45%, transparent) }
.weekdays { display: flex; flex-flow: row wrap; gap: 0.5rem 1.25rem }
