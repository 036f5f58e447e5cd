@import "stet/look";

@palette { color: #3f6b3a; gray: warm }

/* Everywhere, ochre is soil that's leaving, blue is a site that needs it, and green is a deal. */
:root {
  --dig: light-dark(#a8560f, #eaa55c);
  --fill: light-dark(#1c6a8c, #74bfe0);
  --deal: light-dark(#3f6b3a, #93c58b);
  --font-heading: Charter, "Bitstream Charter", "Iowan Old Style", Georgia, "Liberation Serif", serif;
  --radius: 0.45rem;
}

.dig { --tone: var(--dig) }
.fill { --tone: var(--fill) }
.short-form { max-width: 28rem }
.two-lines { display: grid; min-width: 0; overflow-wrap: anywhere }
.two-lines > small { color: var(--muted-foreground); font-weight: normal }

.sign-in { width: 100%; max-width: 24rem; margin-inline: auto }
.signed-out { visibility: hidden }
.sign-in-again { width: 26rem; border: 0; background: none; box-shadow: none }
.sign-in-again[open] { display: grid; gap: 1rem }
.sign-in-again > .row { order: -1 }
.sign-in-again::backdrop { background: var(--background) }
fieldset[name=code] { display: contents }
.two-lines > a { font-weight: 600 }
h1, h2, h3 { overflow-wrap: anywhere }
.written { white-space: pre-wrap; overflow-wrap: anywhere }

/* Two fields side by side, where there's room. */
.pair { display: grid; grid-template-columns: repeat(auto-fit, minmax(9rem, 1fr)); gap: 1rem; align-items: start }

/* Radio buttons or checkboxes, as tiles. */
.choices { display: grid; grid-template-columns: repeat(auto-fill, minmax(14rem, 1fr)); gap: 0.5rem }
.choices label { padding: 0.6rem 0.75rem; border: 1px solid var(--border); border-radius: var(--radius); background: var(--card) }
.choices label:has(:checked) { border-color: var(--primary); box-shadow: inset 0 0 0 1px var(--primary) }

.meter { display: block; height: 0.45rem; border-radius: 1rem; overflow: hidden; background: color-mix(in srgb, var(--tone) 16%, transparent) }
.meter > span { display: block; height: 100%; border-radius: inherit; background: var(--tone) }
hgroup .row { column-gap: 1rem }
