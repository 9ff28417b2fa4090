.filters select { width: auto }
.season { width: 26rem }

@media (width < 64rem) {
  .season { width: 19rem }
}

@media (width < 40rem) {
  .season { width: calc(100vw - 2rem) }
  .filters { display: grid; grid-template-columns: 1.05fr 1fr 1.2fr }
  .filters > :global(:first-child) { grid-column: 1 / -1; width: 100%; max-width: none }
  .filters select { min-width: 0 }
}
