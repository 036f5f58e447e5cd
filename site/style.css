@import "stet/look";

@palette { color: #3f6b3a; gray: warm }

/* Everywhere, ochre is soil that's leaving, blue is a site that needs it, and green is a deal. */
:root {
  --dig: light-dark(#a8560f, #eaa55c);
  --fill: light-dark(#1c6a8c, #74bfe0);
  --deal: light-dark(#3f6b3a, #93c58b);
  --font-heading: Charter, "Bitstream Charter", "Iowan Old Style", Georgia, "Liberation Serif", serif;
  --radius: 0.45rem;
}

.dig { --tone: var(--dig) }
.fill { --tone: var(--fill) }
.short-form { max-width: 28rem }
.two-lines { display: grid; min-width: 0; overflow-wrap: anywhere }
.two-lines > small { color: var(--muted-foreground); font-weight: normal }

.sign-in { width: 100%; max-width: 24rem; margin-inline: auto }
.signed-out { visibility: hidden }
.sign-in-again { width: 26rem; border: 0; background: none; box-shadow: none }
.sign-in-again[open] { display: grid; gap: 1rem }
.sign-in-again > .row { order: -1 }
.sign-in-again::backdrop { background: var(--background) }
fieldset[name=code] { display: contents }
