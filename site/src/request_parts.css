.has-left { display: block; color: var(--warning); font-size: 0.875rem; font-weight: 600 }
.would-now-fill { display: block; color: var(--foreground); font-weight: 600 }
