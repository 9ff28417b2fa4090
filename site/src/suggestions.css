.score { margin: 0; color: var(--muted-foreground); font-size: 0.875rem; white-space: nowrap }
.score strong { color: var(--primary-text); font: 700 1.5rem var(--font-heading) }
.no-credit .score strong { color: inherit }

.unsuited { display: grid; grid-template-columns: repeat(auto-fill, minmax(16rem, 1fr)); gap: 1rem; padding: 0; list-style: none }
.unsuited li { margin: 0 }
