.choices.pictures { display: flex; flex-wrap: wrap; gap: 0.125rem }
.choices.pictures label { padding: 2px; border: 2px solid transparent; border-radius: 50% }
.choices.pictures label:has(:checked) { border-color: var(--primary-text); background: none }
.swatch { width: 1.75rem; height: 1.75rem; border: 1px solid var(--input); border-radius: 50%; background: var(--petal) }
