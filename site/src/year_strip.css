.year-strip {
  display: grid;
  grid-template-columns: repeat(12, minmax(0, 1fr));
  margin: 0;
  padding: 0;
  overflow: hidden;
  border-radius: var(--radius);
  background: linear-gradient(light-dark(#e3eff2, #1d2a30), light-dark(#f3f5e4, #242b20));
  list-style: none;
  container-type: inline-size;
}

li { margin: 0; padding-top: 0.5rem }
svg { display: block; width: 100%; overflow: visible }

li > span {
  display: block;
  padding-block: 0.3rem;
  background: #5a4030;
  color: #fdf6e9;
  font-size: clamp(0.65rem, 2.4cqw, 0.8rem);
  text-align: center;
}

.bare > span { background: var(--bare-earth); color: light-dark(#54402a, #f3e7d0) }
[aria-current] > span { font-weight: 700; text-decoration: underline; text-underline-offset: 0.2em }
.clods { fill: var(--bare-earth) }
.plant-label { fill: #f6e7c4; stroke: #9c7b48; stroke-width: 0.8 }

.preview svg { opacity: 0.6; transform-origin: bottom }

@media (prefers-reduced-motion: no-preference) {
  .preview svg { animation: sprout 250ms ease-out }
}

@keyframes sprout { from { transform: scale(0.5, 0) } }

.year-summary p { margin: 0 }
.year-summary strong { color: var(--primary-text); font: 700 2.25rem/1 var(--font-heading) }
