.welcome { display: grid; align-content: center; align-items: center; gap: 2rem 4rem; max-width: 72rem; min-height: 100dvh; margin-inline: auto; padding: 2rem 1.25rem }
h1 { font-size: clamp(2.25rem, 6vw, 3.75rem) }
.pitch { color: var(--muted-foreground); font-size: 1.25rem }
ol { padding-inline-start: 1.25rem; line-height: 1.8 }

@media (min-width: 56rem) {
  .welcome { grid-template-columns: minmax(0, 1fr) 22rem }
}
