.home { display: grid; grid-template-columns: minmax(0, 1fr) 20rem; gap: 2.5rem; align-items: start }
.home > div { --gap: 2.5rem }

@media (max-width: 56rem) {
  .home { grid-template-columns: minmax(0, 1fr) }
}
