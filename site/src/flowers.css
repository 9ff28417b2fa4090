.flower-icon {
  flex: none;
  width: var(--icon-size, 2.75rem);
  height: var(--icon-size, 2.75rem);
  border-radius: 50%;
  background: color-mix(in srgb, var(--petal) 16%, var(--muted));
}

.flower-icon.petal-white { background: color-mix(in srgb, var(--leaf) 28%, var(--muted)) }

.stem { fill: none; stroke: var(--leaf); stroke-width: 1.8; stroke-linecap: round }
.leaf { fill: var(--leaf) }
.petals { fill: var(--petal); stroke: color-mix(in srgb, var(--petal) 65%, black); stroke-width: 0.6 }
.eye { fill: #d99a1c }
