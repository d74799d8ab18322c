.game-form { max-width: none }
fieldset { min-width: 0; margin: 0; padding: 0; border: 0 }
legend { font-weight: 600 }
button { max-width: 100%; height: auto; min-height: 2.75rem; padding-block: 0.35rem; white-space: normal; overflow-wrap: anywhere }

.cube-steps { display: grid; grid-template-columns: auto minmax(0, 1fr); gap: 1rem; align-items: start }
.cube-steps .stack { --gap: 0.5rem; outline: 0 }
.big { font-size: 1.6rem }
ol { display: grid; gap: 0.25rem; margin: 0; padding: 0; list-style: none }
ol:empty { display: none }

.winners { display: grid; grid-template-columns: repeat(auto-fit, minmax(min(11rem, 100%), 1fr)); gap: 0.5rem }
.winners button { min-height: 3.25rem; font-size: 1rem }
.winners button[aria-pressed="true"] { border-color: var(--primary); background: var(--selected); box-shadow: inset 0 0 0 1px var(--primary) }

.outcome { display: flex; flex-wrap: wrap; align-items: center; gap: 0.75rem; padding-top: 1rem; border-top: 1px solid var(--border) }
.outcome p { flex: 99 1 15rem; font-weight: 600 }
.outcome button { flex: 1 0 auto }
