.scoreboard {
  --reach: 5.5rem;
  display: grid;
  border: 0.6rem solid var(--walnut);
  border-radius: 1rem;
  background: radial-gradient(ellipse at center, var(--felt-light), var(--felt));
  box-shadow: inset 0 0 1.25rem rgb(0 0 0 / 0.4);
  color: var(--ivory);
  print-color-adjust: exact;
}

.half { display: grid; grid-template-columns: minmax(0, 19rem) minmax(0, 1fr); gap: 0 1rem; padding-inline: 1.25rem }
.who { display: flex; align-items: center; gap: 1rem; padding-block: 0.75rem; min-width: 0 }
.score { min-width: 1.2em; font: 700 3.25rem/1 var(--font-heading); text-align: center }
.name { display: flex; align-items: center; gap: 0.5rem; color: inherit; text-decoration: none; font: 600 1.25rem/1.2 var(--font-heading); overflow-wrap: anywhere }
.who small { color: inherit; opacity: 0.85 }

.bar { max-width: none; margin: 0; padding: 0.4rem 1rem; background: var(--walnut); font-weight: 600; text-align: center }
.bar p { max-width: none; margin: 0 }
.unconfirmed { color: var(--point-light); font-style: italic }

.points { display: flex; justify-content: end; gap: 2px; height: var(--reach) }
.black .points { align-self: end }
.point { position: relative; display: flex; flex: 0 1 3.5rem; justify-content: center; align-items: start; min-width: 0 }
.black .point { align-items: end }
.point::before { content: ""; position: absolute; inset: 0; background: var(--point-light); clip-path: polygon(0 0, 100% 0, 50% 100%) }
.point:nth-child(even)::before { background: var(--point-dark) }
.black .point::before { clip-path: polygon(0 100%, 100% 100%, 50% 0) }
.point :global(.checker) { position: relative; width: 86%; margin-block: 2px }

@media (max-width: 44rem) {
  .scoreboard { --reach: 2.75rem; border-width: 0.4rem }
  .half { display: flex; flex-direction: column; padding-inline: 0.75rem }
  .half.white { flex-direction: column-reverse }
  .points { justify-content: center }
  .black .points { align-self: auto }
  .point { flex-basis: 2.25rem }
  .score { font-size: 2.5rem }
  .who { padding-block: 0.5rem }
}
