.calendar { display: grid; grid-template-columns: repeat(auto-fill, minmax(min(100%, 22rem), 1fr)); gap: 1.5rem 2.5rem }
.month { display: grid; grid-template-columns: repeat(7, minmax(0, 1fr)); gap: 3px; align-content: start }
.month h3 { grid-column: 1 / -1; margin-bottom: 0.25rem }
.month > small { color: var(--muted-foreground); padding-inline: 0.35rem }

.cell { display: grid; min-height: 3.1rem; border-radius: 0.3rem; font-size: 0.8rem }
.settled { opacity: 0.65 }
.today { opacity: 1; outline: 2px solid var(--foreground); outline-offset: -1px; z-index: 1 }
.outside { padding: 0.2rem 0.35rem; color: var(--muted-foreground); opacity: 0.6 }

.day {
  position: relative; isolation: isolate; overflow: hidden;
  display: grid; align-content: space-between; justify-content: stretch; width: 100%;
  padding: 0.2rem 0.35rem; border-radius: inherit; font-size: inherit;
  background: repeating-linear-gradient(135deg, var(--muted) 0 2px, transparent 2px 6px);
}
.working { background: color-mix(in srgb, var(--tone) 9%, var(--card)) }
.date { color: var(--muted-foreground); text-align: start }
.count { text-align: end; font-variant-numeric: tabular-nums }
.level { position: absolute; inset: auto 0 0; z-index: -1; background: color-mix(in srgb, var(--tone) 38%, transparent) }
button.day:hover { box-shadow: inset 0 0 0 2px var(--tone) }
