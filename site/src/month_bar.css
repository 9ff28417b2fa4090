.month-bar {
  display: grid;
  grid-template-columns: repeat(12, minmax(0, 1fr));
  align-self: stretch;
  min-height: 2.25rem;
  container-type: inline-size;
}

.month-bar > div { display: grid; align-items: center; padding-inline: 1px }
.month-bar > div:not(:has(span))::before { content: ""; justify-self: center; border: 2px solid var(--border); border-radius: 50% }
.gap { background: color-mix(in srgb, var(--bare-earth) 28%, transparent) }

span { border: 1px solid transparent; border-radius: 6px; font-size: clamp(0.62rem, 2.6cqw, 0.75rem); line-height: 1.5rem; text-align: center }
.bright { border-color: color-mix(in srgb, var(--petal) 75%, black); background: color-mix(in srgb, var(--petal) 72%, white); color: #1e1a14; font-weight: 600 }
.faded { background: var(--muted); color: var(--muted-foreground) }
