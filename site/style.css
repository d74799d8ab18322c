@import "stet/look";

@palette { color: #1f6148; gray: warm }

/* The board's colors are the same in light and dark. */
:root {
  --font-heading: "Iowan Old Style", "Palatino Linotype", Palatino, Georgia, "Liberation Serif", serif;
  --background: light-dark(#fbf7ef, #181512);
  --card: light-dark(#fffdf9, #211d19);
  --walnut: #4a2c1a;
  --felt: #17493a;
  --felt-light: #216350;
  --ivory: #f8efdc;
  --ebony: #2a1a14;
  --point-light: #cfae74;
  --point-dark: #a4492f;
}

h1 { font-size: clamp(1.5rem, 6vw, 2rem) }
h2 { font-family: var(--font-heading); font-size: 1.4rem }
section.stack { --gap: 0.75rem; align-content: start }
section.stack > h2 { margin-block-end: 0 }
section:not(.card) { border-top-color: var(--point-light) }
[role=combobox] { width: 100% }

/* Any of these may hold a long name. */
main :is(h1, h2, h3, p, li, q), .result, .alert { overflow-wrap: anywhere }

.brand { font-family: var(--font-heading); font-size: 1.2rem }

.cube {
  display: inline-grid; flex: none; place-items: center; width: 2.1em; height: 2.1em;
  border: 1px solid #b79f72; border-radius: 0.4em; background: var(--ivory); color: var(--ebony);
  box-shadow: inset 0 -0.18em 0 #e0cfa8; font: 700 0.8em/1 var(--font-sans);
}

.checker { display: inline-block; flex: none; width: 1.1rem; aspect-ratio: 1; border-radius: 50% }
.checker.white { border: 1px solid #8d7850; background: radial-gradient(var(--ivory) 42%, #d9c69e 48%, var(--ivory) 58%) }
.checker.black { border: 1px solid #b09a84; background: radial-gradient(var(--ebony) 42%, #60463a 48%, var(--ebony) 58%) }

.result { display: flex; align-items: baseline; gap: 0.6rem; padding-block: 0.3rem }
.result .checker { translate: 0 0.2rem }
.result small { display: block; color: var(--muted-foreground) }

.match-columns { --column-width: 24rem; align-items: start }
.waiting { --gap: 0.6rem }

q { display: block; font-style: italic; white-space: pre-line }
.house-rules ul { display: grid; gap: 0.4rem; padding-inline-start: 1.2rem; list-style: disc }

/* The look cuts a list's small print short, and these have to be read to the end. */
.history .list small, .waiting .list small { display: block; white-space: normal }
.history time { flex: none; font-size: 0.85em }

/* The match book's cells keep to one line, but a reason wraps, and the score stays beside the names. */
.found-reason { margin-block: 0.2rem; font-weight: 400; white-space: normal }
.found-reason q { display: inline }
tr:has(.found-reason) > td { align-self: baseline; vertical-align: baseline }
td:has(.found-reason) { padding-block-start: 0.3rem }

.correction { width: 36rem }

.count {
  display: inline-block; min-width: 1.3em; margin-inline-start: 0.35em; padding-inline: 0.35em; border-radius: 1em;
  background: var(--point-dark); color: white; font-size: 0.85em; font-weight: 700; line-height: 1.3; text-align: center;
}

.tiles { display: grid; grid-template-columns: repeat(auto-fill, minmax(min(15rem, 100%), 1fr)); gap: 1rem; padding: 0; list-style: none }
.tiles.roomy { grid-template-columns: repeat(auto-fit, minmax(min(24rem, 100%), 1fr)); align-items: start }
.tiles.roomy > li { --gap: 0.75rem }
.tiles > li { max-width: none; margin: 0 }

.signed { font-weight: 600; font-variant-numeric: tabular-nums }
.player { display: inline-flex; align-items: center; gap: 0.6rem; min-width: 0; color: inherit; font-weight: 600; text-decoration: none }
.player span:last-child { overflow: hidden; text-overflow: ellipsis; white-space: nowrap }
.list > li:has(> .player) { flex-wrap: nowrap; align-items: center }
.list > li:has(> .player) > .end { flex: none }
.ranked { display: flex; align-items: center; gap: 0.75rem; padding-block: 0.3rem }
.player:hover span:last-child { text-decoration: underline }
tr:has(.me) { --row-background: var(--selected) }

.place { display: inline-grid; flex: none; place-items: center; width: 1.9rem; height: 1.9rem; border-radius: 50%; font-weight: 700 }
.place[data-medal] { box-shadow: inset 0 0 0 3px rgb(0 0 0 / 0.12); color: var(--ebony) }
.place[data-medal="1"] { background: #ecc655 }
.place[data-medal="2"] { background: #d4d4d2 }
.place[data-medal="3"] { background: #dda276 }

/* A phone has room for a player's name and three figures. */
@media (max-width: 40rem) {
  td .player > :first-child, .ranking :is(th, td):nth-child(4) { display: none }
  td .player { max-width: 8.5rem }
  td .player span:last-child { white-space: normal }
  .ranking :is(th, td) { padding-inline: 0.2rem }
  .ranked { gap: 0.5rem }
}

.sign-in { width: 100%; max-width: 24rem; margin-inline: auto }
.signed-out { visibility: hidden }
.sign-in-again { width: 26rem; border: 0; background: none; box-shadow: none }
.sign-in-again[open] { display: grid; gap: 1rem }
.sign-in-again > .row { order: -1 }
.sign-in-again::backdrop { background: var(--background) }
fieldset[name=code] { display: contents }
