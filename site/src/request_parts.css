.has-left { display: block; color: var(--warning); font-size: 0.875rem; font-weight: 600 }
