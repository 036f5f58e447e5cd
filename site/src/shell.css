.brand { font-family: var(--font-heading); line-height: 1.15; white-space: normal }
.account { justify-content: space-between }
.account a { display: flex; align-items: center; gap: 0.5rem; min-width: 0; color: inherit; text-decoration: none }
.account span { line-height: 1.2; overflow-wrap: anywhere }
.account small { display: block; color: var(--muted-foreground); text-transform: capitalize }
nav .badge { padding-inline: 0.45em; border-radius: 1em; background: var(--dig); color: var(--background); font-weight: 600 }
