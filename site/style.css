@import "stet/look";

/* What several screens share. A view's own styles are in the .css file beside it. */
@palette { color: #3d6b3a; gray: warm }

:root {
  --font-size: 16px;
  --font-heading: "Iowan Old Style", "Palatino Linotype", Palatino, Georgia, "Liberation Serif", serif;
  --radius: 10px;
  --spacing: 4.5px;
  --background: light-dark(#fbf9f3, #171915);
  --card: light-dark(#ffffff, #1f221c);
  --news: #b23a66;
  --leaf: light-dark(#5b8a4a, #6c9c5a);
  --bare-earth: light-dark(#e2cfa8, #7a6647);
}

.petal-white { --petal: #fffdf4 }
.petal-yellow { --petal: #f6cf3f }
.petal-orange { --petal: #f0913a }
.petal-red { --petal: #db4a44 }
.petal-pink { --petal: #ee8fb4 }
.petal-purple { --petal: #9d74d0 }
.petal-blue { --petal: #6391e3 }
.petal-green { --petal: #b3cf55 }

/* What gets the focus is scrolled clear of the top bar, and of a bed's strip. */
html { scroll-padding-block: 7rem }
html:has(.year-head) { scroll-padding-top: 14rem }

.flow > section { border-top-color: var(--leaf) }

h1 { font-size: 2.25rem; line-height: 1.15 }
h2 { font-family: var(--font-heading); font-size: 1.45rem }
h3 { font-size: 1.2rem }
h1, h2, h3, p { overflow-wrap: anywhere }
.as-typed { white-space: pre-line; overflow-wrap: anywhere }

.button.unread { background: var(--news); color: white; font-weight: 600 }

.requests > li { flex-wrap: wrap; align-items: center; row-gap: 0.25rem; padding-block: 0.75rem }
.requests > li > :first-child { flex: 1 1 18rem }
.requests > li > .row { flex-wrap: wrap; max-width: 100% }

.cards { display: grid; grid-template-columns: repeat(auto-fill, minmax(min(100%, 27rem), 1fr)); align-items: start; gap: 1.25rem; padding: 0; list-style: none }
.cards > li { margin: 0 }

/* A bed's strip and the rows below it share these columns, so that their months line up. */
.year-columns { display: grid; grid-template-columns: 17.5rem minmax(0, 1fr) 11rem; align-items: center; gap: 0.5rem 1.25rem }
.year-rows { margin: 0; padding: 0; list-style: none }
.year-rows > li { min-height: 4rem; margin: 0; border-top: 1px solid var(--border) }
.year-rows > li:hover { background: var(--card) }
.row-end { display: flex; align-items: center; justify-content: space-between; gap: 0.75rem }

@media (max-width: 56rem) {
  .year-columns { grid-template-columns: minmax(0, 1fr) auto }
  .year-columns > :nth-child(2) { grid-area: 2 / 1 / 3 / 3 }
  .year-rows > li { padding-block: 0.75rem }
}

/* Forms */
.short-form { max-width: 30rem }
.long-form { width: 100%; max-width: 40rem; margin-inline: auto }
input.count { width: 6rem }
dialog.roomy { width: 38rem }

/* Each of these labels is a tile, and its radio button or checkbox lies unseen on top of it. */
.choices { display: grid; grid-template-columns: repeat(auto-fit, minmax(4rem, 1fr)); gap: 0.375rem; width: 100% }
.choices.months { grid-template-columns: repeat(6, 1fr) }
.choices label {
  position: relative;
  display: flex;
  flex-direction: column;
  align-items: center;
  justify-content: start;
  gap: 0;
  padding: 0.5rem 0.25rem;
  border: 1px solid var(--input);
  border-radius: var(--radius);
  text-align: center;
}
.choices .field-error { grid-column: 1 / -1; order: 1 }
.choices input { position: absolute; inset: 0; width: 100%; height: 100%; margin: 0; opacity: 0; cursor: pointer }
.choices label:has(:checked) { border-color: var(--primary); background: var(--primary); color: var(--primary-foreground) }
.choices label:has(:checked) small { color: inherit }
.choices label:has(:focus-visible) { outline: 2px solid var(--ring); outline-offset: 2px }

/* High contrast mode replaces the colors above, so a chosen tile is filled with the theme's own. */
@media (forced-colors: active) {
  .choices label:has(:checked) { forced-color-adjust: none; border-color: Highlight; background: Highlight; color: HighlightText }
  .choices label:has(:focus-visible) { outline-color: CanvasText }
}

/* Signing in */
.sign-in { width: 100%; max-width: 24rem; margin-inline: auto }
.signed-out { visibility: hidden }
.sign-in-again { width: 26rem; border: 0; background: none; box-shadow: none }
.sign-in-again[open] { display: grid; gap: 1rem }
.sign-in-again > .row { order: -1 }
.sign-in-again::backdrop { background: var(--background) }
fieldset[name=code] { display: contents }
