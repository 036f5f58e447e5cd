/* A shadow at the edge shows while there are more days to scroll to. */
.chart {
  background:
    linear-gradient(to left, var(--background) 60%, transparent) right / 3rem 100% no-repeat local,
    linear-gradient(to left, #0002, transparent) right / 1rem 100% no-repeat scroll;
}

figure { margin-inline: 0; min-width: 0; max-width: 100% }
.chart { display: flex; overflow-x: auto; padding-bottom: 0.25rem; font-size: 0.8rem; font-variant-numeric: tabular-nums }
.column { flex: 1 0 1.7rem; max-width: 3.25rem; display: grid; grid-template: 3.6rem repeat(3, 4.75rem) / minmax(0, 1fr); grid-auto-rows: 1.9rem }
.column > * { border-bottom: 1px solid var(--border) }
.shared { background: color-mix(in srgb, var(--deal) 6%, transparent) }
.both { --tone: var(--deal) }

.labels { position: sticky; inset-inline-start: 0; z-index: 1; flex: 0 0 clamp(5.5rem, 14vw, 9.5rem); max-width: none; background: var(--background) }
.labels > span { display: grid; align-content: end; padding: 0 0.5rem 0.3rem 0; overflow: hidden; color: var(--muted-foreground); line-height: 1.2 }
.labels b { color: var(--tone); overflow-wrap: anywhere; max-height: 3.6em; overflow: hidden }

.date { display: grid; grid-template-rows: repeat(3, 1fr); justify-items: center; color: var(--muted-foreground) }
.shared .date b, .month { color: var(--foreground); font-weight: 600 }

.bar { display: flex; flex-direction: column; justify-content: end; padding-inline: 2px; text-align: center }
.bar b { font-weight: normal }
.free { background: var(--tone) }
.spare { background: color-mix(in srgb, var(--tone) 35%, transparent) }
.taken { background: repeating-linear-gradient(135deg, var(--muted-foreground) 0 1px, transparent 1px 4px) }
.offered { display: grid; place-content: center }
.offered:not(.danger) { color: var(--deal) }

figcaption { margin-top: 0.5rem; font-size: 0.8rem }
figcaption .taken { display: inline-block; width: 1em; height: 1em; margin-inline-end: 0.4em; vertical-align: -0.15em }
