.notice .row-end { align-items: start }

.own-matches { margin: 0; padding: 0.5rem 0.75rem; border-radius: var(--radius); background: color-mix(in srgb, var(--leaf) 14%, transparent); list-style: none }
.own-matches li { margin: 0; overflow-wrap: anywhere }

.from-guide { --icon-size: 1.4rem; display: flex; flex-wrap: wrap; gap: 0.375rem }
.from-guide small { width: 100% }
