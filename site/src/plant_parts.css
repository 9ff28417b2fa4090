.plant-title { display: flex; align-items: center; gap: 0.75rem; min-width: 0; padding-block: 0.375rem }
.plant-title h3 { margin: 0; font-family: var(--font-heading); line-height: 1.2 }
.plant-title h3 a { color: inherit; text-decoration: none }
.plant-title h3 a:hover { text-decoration: underline }
.plant-title p { margin: 0; color: var(--muted-foreground); font-size: 0.875rem; font-weight: 400 }

.tolerances { display: flex; flex-wrap: wrap; gap: 0.25rem 1.25rem; margin: 0; padding: 0; color: var(--muted-foreground); list-style: none }
.tolerances li { display: flex; align-items: center; gap: 0.4rem; margin: 0 }
