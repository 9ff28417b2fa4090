/* The link in a card's heading covers the whole card. */
.card { position: relative }
.card:hover { border-color: var(--primary) }
h2 a { color: inherit; text-decoration: none }
h2 a::after { content: ""; position: absolute; inset: 0; z-index: 1 }
