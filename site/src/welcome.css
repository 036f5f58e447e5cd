.welcome { display: grid; grid-template: 1fr auto / minmax(0, 1fr) minmax(0, 1fr); gap: 2rem 4rem; align-items: center; min-height: 100dvh; padding-top: 2rem }
.welcome > :global(.sign-in) { margin-inline: 0 }
.pitch { justify-self: end; max-width: 27rem; padding-inline-start: 1.5rem }
h1 { font-size: clamp(2.4rem, 5vw, 3.75rem); line-height: 1.05 }
h1 span { display: block; color: var(--tone) }
.pitch p { margin-top: 1rem; font-size: 1.15rem; color: var(--muted-foreground) }

svg { grid-column: 1 / -1; display: block; width: 100%; height: auto; min-height: 7rem }
.water { fill: #7db4cc }
.topsoil { fill: #5b4229 }
.clay { fill: #bf6a45 }
.sand { fill: #e0bf72 }
.planned { fill: none; stroke: var(--tone); stroke-width: 2; stroke-dasharray: 6 5 }
.truck { fill: var(--deal) }
.truck circle { fill: var(--foreground); stroke: var(--background); stroke-width: 2 }

@media (width < 52rem) {
  .welcome { grid-template: auto 1fr auto / minmax(0, 1fr); align-items: start; justify-items: center; gap: 1.5rem }
  .welcome > :global(.sign-in), .pitch { justify-self: center; width: min(24rem, 100% - 2rem); padding-inline-start: revert-layer }
}
