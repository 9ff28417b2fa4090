.choices.pictures { display: flex; flex-wrap: wrap; gap: 0.125rem }
.choices.pictures label { padding: 2px; border: 2px solid transparent; border-radius: 50% }
.choices.pictures label:has(:checked) { border-color: var(--primary-text); background: none }
.swatch { width: 1.75rem; height: 1.75rem; border: 1px solid var(--input); border-radius: 50%; background: var(--petal) }

/* In high contrast mode a ring would pass for the focus, so these are tiles like the rest, with names. */
@media (forced-colors: active) {
  .choices.pictures { display: grid; gap: 0.375rem }
  .choices.pictures label { padding: 0.5rem 0.25rem; border-width: 1px; border-radius: var(--radius) }
  .choices.pictures label:has(:checked) { border-color: Highlight; background: Highlight }
  .choices.pictures label::after { content: attr(title) }
  .swatch { forced-color-adjust: none; border-color: currentColor }
}
