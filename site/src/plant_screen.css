header { gap: 1rem; --icon-size: 4.5rem }
hgroup { flex: 1 }
h3 { margin: 0; font-family: var(--font-heading) }
