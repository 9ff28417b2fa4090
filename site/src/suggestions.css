.score { margin: 0; color: var(--muted-foreground); font-size: 0.875rem; white-space: nowrap }
.score strong { color: var(--primary-text); font: 700 1.5rem var(--font-heading) }
.no-credit .score strong { color: inherit }

.unsuited { display: grid; grid-template-columns: repeat(auto-fill, minmax(16rem, 1fr)); gap: 1rem; padding: 0; list-style: none }
.unsuited li { margin: 0 }

.shortlist {
  --icon-size: 2rem;
  display: flex;
  flex-wrap: wrap;
  align-items: center;
  gap: 0.5rem 1.25rem;
  padding: 0.625rem 1rem;
  border-radius: var(--radius);
  background: color-mix(in srgb, var(--leaf) 14%, var(--background));
}

.shortlist p { margin: 0 }
.shortlist a { display: flex; align-items: center; gap: 0.5rem; color: inherit; font-weight: 600; overflow-wrap: anywhere }
