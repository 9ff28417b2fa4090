/* The strip stays in view, as the heading of the month columns below it. */
@media screen and (min-width: 56.01rem) and (min-height: 40rem) {
  .year-head { position: sticky; top: var(--look-bars); z-index: 2; padding-block: 0.5rem; background: var(--background) }
}

/* A plant that hasn't been accepted is only penciled in. */
.not-yet :global(.bright) { border: 1px dashed var(--muted-foreground); background: none; color: var(--muted-foreground); font-weight: 400 }

.hint { margin: 0; color: var(--muted-foreground); font-size: 0.875rem }

@media (max-width: 56rem), (hover: none) {
  .hint { display: none }
}
