@import "stet/look";

/* The build works out the page's colors from this plum. */
@palette { color: #86305f; gray: warm }

:root {
  --radius: 10px;
  --font-size: 15px;
  --font-heading: "Iowan Old Style", "Palatino Linotype", Palatino, Georgia, "Liberation Serif", serif;

  /* Each braider has one color wherever she's drawn. They differ in lightness as well as in hue. */
  --apprentice: #efb04a;
  --on-apprentice: #3b2503;
  --senior: #86305f;
  --on-senior: #fff;
}

h1 { font-size: 2rem }
h2 { font-size: 1.3rem }
main.flow > hgroup { margin-bottom: 1.5rem }
main.flow > form { max-width: none }
.list small { white-space: normal }
.hint { display: block; margin-top: .3rem; color: var(--muted-foreground) }

.brand { font-family: var(--font-heading); font-size: 1.2rem; white-space: nowrap }
.account-name { max-width: 10rem; overflow: hidden; text-overflow: ellipsis }
.plait { width: 1.25rem; height: 2rem; flex: none; fill: var(--primary-text) }
.plait .second-strand { fill: var(--apprentice) }

/* A senior's five links leave no room for these on a tablet. */
@media (max-width: 64rem) { .account-name { display: none } }
@media (48rem < width <= 56rem) { .shell > header > nav svg { display: none } }

.welcome { display: grid; gap: 2rem; align-content: center; min-height: 100dvh; padding: 1.5rem; background: var(--sidebar) }
.welcome > hgroup { display: grid; gap: .5rem; justify-items: center; max-width: 24rem; margin-inline: auto; text-align: center }
.welcome .plait { width: 3.1rem; height: 5rem }
.sign-in { width: 100%; max-width: 24rem; margin-inline: auto }
.signed-out { visibility: hidden }
.sign-in-again { width: 26rem; border: 0; background: none; box-shadow: none }
.sign-in-again[open] { display: grid; gap: 1rem }
.sign-in-again > .row { order: -1 }
.sign-in-again::backdrop { background: var(--background) }

.by-apprentice { --braider: var(--apprentice); --on-braider: var(--on-apprentice) }
.by-senior { --braider: var(--senior); --on-braider: var(--on-senior) }
.by-nobody { --braider: var(--accent); --on-braider: var(--foreground) }

/* A hold, in its braider's color. */
.score {
  display: inline-grid;
  place-items: center;
  flex: none;
  width: 1.75em;
  height: 1.75em;
  border-radius: 50%;
  background: var(--braider);
  color: var(--on-braider);
}
.badges { display: flex; flex: 1 1 0; min-width: min-content; flex-wrap: wrap; gap: .3rem; justify-content: end }
.scores { display: inline-flex; gap: .3rem; align-items: center; font-size: .85rem }

.cards { display: grid; gap: 1rem; grid-template-columns: repeat(auto-fill, minmax(min(100%, 20rem), 1fr)) }
.beside-head { display: grid; gap: 1.5rem 3rem; align-items: start }
@media (min-width: 52rem) { .beside-head { grid-template-columns: minmax(0, 21rem) minmax(0, 1fr) } }

.fields { display: grid; gap: 1rem; grid-template-columns: repeat(auto-fit, minmax(10rem, 1fr)); align-items: start }
.beside-head > fieldset { min-width: 0; margin: 0; padding: 0; border: 0 }

/* Rows of radio buttons, drawn large enough to press with one free finger. */
.choice-rows { display: grid; gap: .4rem }
.choice-row { display: flex; gap: .3rem; align-items: center }
.choice-row > span { flex: 0 0 clamp(4.8rem, 18%, 7rem) }
.choice {
  position: relative;
  display: flex;
  flex: 1 1 0;
  gap: .35rem;
  align-items: center;
  justify-content: center;
  min-height: 2.6rem;
  padding-inline: .3rem;
  border: 1px solid var(--border);
  border-radius: var(--radius);
  font-size: .85rem;
  cursor: pointer;
}
.choice:hover { background: var(--secondary) }
.choice input { position: absolute; inset: 0; width: 100%; height: 100%; margin: 0; opacity: 0; cursor: pointer }
.choice:has(:checked) { border-color: transparent; background: var(--braider, var(--foreground)); color: var(--on-braider, var(--background)); font-weight: 600 }
.choice:has(:focus-visible) { outline: 2px solid var(--ring); outline-offset: 2px }
@media (forced-colors: active) { .choice:has(:checked) { border: 3px solid Highlight } }
