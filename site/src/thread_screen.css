.columns { --column-width: 23rem; --gap: 2rem }
.summary { align-self: start }

.entries { display: grid; gap: 0.875rem; margin: 0; padding: 0; list-style: none }
.entries li, .entries p { margin: 0 }
.entries small { color: var(--muted-foreground); font-size: 0.8rem }

.move { padding-inline-start: 0.75rem; border-inline-start: 3px solid var(--bare-earth) }

.message { display: grid; justify-items: start; justify-self: start; max-width: 85% }
.message p { padding: 0.6rem 0.9rem; border: 1px solid var(--border); border-radius: 1rem; background: var(--card) }
.message.mine { justify-items: end; justify-self: end }
.message.mine p { border-color: transparent; background: color-mix(in srgb, var(--leaf) 22%, var(--card)) }
