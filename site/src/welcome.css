.welcome { display: grid; grid-template-columns: minmax(0, 1.1fr) minmax(0, 1fr); min-height: 100dvh; max-width: none; padding: 0 }

.board {
  --reach: 24dvh;
  display: grid; grid-template-rows: var(--reach) 1fr var(--reach); border: 0.9rem solid var(--walnut);
  background: radial-gradient(ellipse at center, var(--felt-light), var(--felt)); color: var(--ivory);
}

/* Each row of points is stripes of two colors, cut into six triangles. */
.board::before, .board::after {
  content: "";
  background: linear-gradient(to right, var(--point-light) 50%, var(--point-dark) 50%) 0 0 / calc(100% / 3) 100%;
  clip-path: polygon(0 0, 8.3% 100%, 16.7% 0, 25% 100%, 33.3% 0, 41.7% 100%, 50% 0, 58.3% 100%, 66.7% 0, 75% 100%, 83.3% 0, 91.7% 100%, 100% 0);
}
.board::after { rotate: 180deg }

.board .stack { place-content: center; place-items: center; padding: 1.25rem; text-align: center }
h1 { margin: 0; color: inherit; font-size: clamp(2rem, 4.5vw, 3.5rem) }
p { max-width: 26rem; font-size: 1.1rem }
.big { font-size: 2rem; rotate: -10deg }
.door { width: min(27rem, 100%); margin: auto; padding: 1.5rem }

@media (max-width: 50rem) {
  .welcome { grid-template-columns: minmax(0, 1fr); align-content: start }
  .board { --reach: 2.5rem; border-width: 0.5rem }
  .big { display: none }
}
