@import "stet/look";

/* The build works out the page's colors from this plum. */
@palette { color: #86305f; gray: warm }

:root {
  --radius: 10px;
  --font-size: 15px;
  --font-heading: "Iowan Old Style", "Palatino Linotype", Palatino, Georgia, "Liberation Serif", serif;

  /* Each braider has one color wherever she's drawn. They differ in lightness as well as in hue. */
  --apprentice: #efb04a;
  --on-apprentice: #3b2503;
  --senior: #86305f;
  --on-senior: #fff;
}

h1 { font-size: 2rem }
h2 { font-size: 1.3rem }
.hint { display: block; margin-top: .3rem; color: var(--muted-foreground) }

.brand { font-family: var(--font-heading); font-size: 1.2rem }
.plait { width: 1.25rem; height: 2rem; flex: none; fill: var(--primary-text) }
.plait .second-strand { fill: var(--apprentice) }

.welcome { display: grid; gap: 2rem; align-content: center; min-height: 100dvh; padding: 1.5rem; background: var(--sidebar) }
.welcome > hgroup { display: grid; gap: .5rem; justify-items: center; max-width: 24rem; margin-inline: auto; text-align: center }
.welcome .plait { width: 3.1rem; height: 5rem }
.sign-in { width: 100%; max-width: 24rem; margin-inline: auto }
.signed-out { visibility: hidden }
.sign-in-again { width: 26rem; border: 0; background: none; box-shadow: none }
.sign-in-again[open] { display: grid; gap: 1rem }
.sign-in-again > .row { order: -1 }
.sign-in-again::backdrop { background: var(--background) }
fieldset[name=code] { display: contents }

.by-apprentice { --braider: var(--apprentice); --on-braider: var(--on-apprentice) }
.by-senior { --braider: var(--senior); --on-braider: var(--on-senior) }

/* A hold, in its braider's color. */
.score {
  display: inline-grid;
  place-items: center;
  flex: none;
  width: 1.75em;
  height: 1.75em;
  border-radius: 50%;
  background: var(--braider);
  color: var(--on-braider);
}

.beside-head { display: grid; gap: 1.5rem 3rem; align-items: start }
@media (min-width: 52rem) { .beside-head { grid-template-columns: minmax(0, 21rem) minmax(0, 1fr) } }
