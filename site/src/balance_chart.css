ol { display: grid; grid-template-columns: fit-content(40%) minmax(0, 1fr) auto; column-gap: 0.75rem; margin: 0; padding: 0; list-style: none }
li { display: grid; grid-column: 1 / -1; grid-template-columns: subgrid; align-items: center; max-width: none; margin: 0 }
li > :global(:last-child) { text-align: end }
a { overflow: hidden; color: inherit; text-decoration: none; text-overflow: ellipsis; white-space: nowrap }
a:hover { text-decoration: underline }

.track { position: relative; height: 2rem; background: linear-gradient(var(--input), var(--input)) center / 1px 100% no-repeat }
.bar { position: absolute; inset-block: 0.4rem; left: 50%; border-radius: 0 0.3rem 0.3rem 0; background: var(--chart-1); print-color-adjust: exact }
.bar.loss { right: 50%; left: auto; border-radius: 0.3rem 0 0 0.3rem; background: var(--point-dark) }
