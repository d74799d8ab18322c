.list { margin: 0 }
.game { display: grid; grid-template-columns: 1.4rem minmax(0, 1fr) auto; gap: 0.1rem 0.5rem; align-items: baseline; padding: 0.5rem 0 }
.game .result { padding: 0 }
.game > .alert, .game > .row { grid-column: 2 / -1 }
.game > .alert { margin-block: 0.25rem }
.game > .row { --gap: 0.25rem 0.5rem; justify-content: end }
.game > .row > small { flex: 1 1 6rem }
.game-number { color: var(--muted-foreground) }
.game-number, .would-make { font-variant-numeric: tabular-nums; white-space: nowrap }
select { width: auto }
