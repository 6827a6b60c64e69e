/* The patches share out the sand, so that every bird is in view without scrolling. The cells
   come from figure/arrangement.stet, which relies on the sizes of a tag here. */
.flock { position: relative; flex: 1 }

ul {
  position: absolute;
  inset: 0;
  display: flex;
  flex-wrap: wrap;
  place-content: space-evenly center;
  margin: 0;
  padding: 0;
  list-style: none;
}

li {
  display: flex;
  flex-direction: column;
  margin: 0;
  width: var(--cell-width);
  height: min(var(--cell-height), 0.31 * var(--cell-width) + 2.5rem);
}

.picture { position: relative; flex: 1; transition: opacity 0.3s }
.open .picture { cursor: pointer }
.marked .picture { opacity: 0.45 }
.marked h2 { color: var(--faint-ink); text-decoration: line-through }

.tag { display: flex; align-items: center; justify-content: center; gap: 0.4rem; height: 2.5rem }
h2 { margin-right: 0.4rem; font: italic 500 1.3rem / 1 var(--font-heading) }

.rescue { border: 1px solid rgb(255 196 120 / 0.45); background: none; color: var(--lamp) }

@media (hover: hover) {
  .rescue:hover, .picture:hover + .tag .rescue { background: var(--lamp); color: #241505 }
}

.truth { color: var(--slip); font-weight: 600; animation: appear 0.8s }
.truth.honest { color: var(--honest) }

footer { display: flex; align-items: center; justify-content: center; gap: 1rem; height: clamp(2.5rem, 8dvh, 4rem) }
.stakes { display: flex; align-items: center; gap: 0.6rem; color: var(--faint-ink) }
.stakes > span { min-width: 7.5em; font-variant-numeric: tabular-nums }
.pause { min-width: 6.5rem }

.compact .tag { gap: 0 }
.compact button { min-width: 2.25rem; padding-inline: 0.3rem }
.compact button span { display: none }
.compact h2 { font-size: 1.1rem }

.beside li { flex-direction: row }
.beside .tag { display: grid; grid-template-columns: auto auto; place-content: end center; row-gap: 0.2rem; width: 6.25rem; height: auto }
.beside h2, .beside .truth { grid-column: span 2; margin: 0; text-align: center }

/* A tag between two patches could be taken for either bird's, so these go on the outside. */
.paired li:nth-child(odd) { flex-direction: row-reverse }

@media (max-height: 37rem) {
  footer { height: 2.5rem }
}
