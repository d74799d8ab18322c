.tile { display: grid; align-content: start; gap: 0.3rem; height: 100%; padding: 0.85rem 1rem; color: inherit; text-decoration: none }
.tile:hover { border-color: var(--primary) }
.side { display: flex; align-items: center; gap: 0.6rem; min-width: 0 }
.name { flex: 1; overflow: hidden; font-weight: 600; text-overflow: ellipsis; white-space: nowrap }
strong { font: 700 1.5rem/1.1 var(--font-heading) }
.lost, .lost * { color: var(--muted-foreground); font-weight: 400 }
.foot { display: flex; flex-wrap: wrap; align-items: center; justify-content: space-between; gap: 0.25rem 0.5rem; margin-top: 0.35rem }
.waiting-lines { margin: 0; padding: 0; list-style: none; color: var(--muted-foreground); font-size: 0.85em }
.waiting-lines li { margin: 0 }
