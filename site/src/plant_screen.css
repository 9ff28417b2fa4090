header { --icon-size: 4.5rem }
hgroup { flex: 1 }
h3 { font-family: var(--font-heading) }
