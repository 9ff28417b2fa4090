.brand { font-family: var(--font-heading); font-size: 1.2rem; white-space: nowrap }
.account-link { display: flex; align-items: center; gap: 0.5rem; color: inherit; text-decoration: none }
.member-name { max-width: 10rem; overflow: hidden; text-overflow: ellipsis; white-space: nowrap }

nav a { position: relative }

.nav-count {
  min-width: 1.25rem;
  padding-inline: 0.3rem;
  border-radius: 1rem;
  background: var(--news);
  color: white;
  font-size: 0.75rem;
  font-weight: 600;
  line-height: 1.25rem;
  text-align: center;
}

/* As the window narrows, the bar drops the member's name, then the app's, and then the links' icons. */
@media (width < 78rem) {
  .member-name { display: none }
}

@media (48rem < width < 70rem) {
  .brand span { display: none }
}

@media (48rem < width < 58rem) {
  nav :global(svg) { display: none }
}

/* On a phone, the links are along the bottom, and a count sits on its icon. */
@media (width <= 48rem) {
  .nav-count { position: absolute; top: 0.125rem; inset-inline-start: calc(50% + 0.5rem) }
}
