.bed-cards {
  display: grid;
  grid-template-columns: repeat(auto-fill, minmax(min(100%, 27rem), 1fr));
  gap: 1.25rem;
  padding: 0;
  list-style: none;
}

/* The link in a card's heading covers the whole card. */
.card { position: relative; margin: 0 }
.card:hover { border-color: var(--primary) }
h2 a { color: inherit; text-decoration: none }
h2 a::after { content: ""; position: absolute; inset: 0; z-index: 1 }
