/* The patches share out the sand, so that every bird is in view without scrolling. */
.flock { position: relative; flex: 1; min-height: calc(var(--rows) * 3.6rem) }
.flock-of-2 { --birds: 2; --columns: 2; --rows: 1 }
.flock-of-3 { --birds: 3; --columns: 2; --rows: 2 }
.flock-of-4 { --birds: 4; --columns: 2; --rows: 2 }
.flock-of-5 { --birds: 5; --columns: 3; --rows: 2 }
.flock-of-6 { --birds: 6; --columns: 3; --rows: 2 }

ul {
  position: absolute;
  inset: 0 0.5rem;
  display: flex;
  flex-wrap: wrap;
  place-content: space-evenly center;
  margin: 0;
  padding: 0;
  list-style: none;
}

li {
  display: flex;
  flex-direction: column;
  margin: 0;
  width: calc(99.9% / var(--columns));
  height: min(100% / var(--rows), 31vw / var(--columns) + 2.5rem);
}

.picture { position: relative; flex: 1; transition: opacity 0.3s }
.open .picture { cursor: pointer }
.marked .picture { opacity: 0.45 }
.marked h2 { color: var(--faint-ink); text-decoration: line-through }

.tag { display: flex; align-items: center; justify-content: center; gap: 0.4rem; height: 2.5rem }
h2 { margin-right: 0.4rem; font: italic 500 1.3rem / 1 var(--font-heading) }

.rescue { border: 1px solid rgb(255 196 120 / 0.45); background: none; color: var(--lamp) }

@media (hover: hover) {
  .rescue:hover, .picture:hover + .tag .rescue { background: var(--lamp); color: #241505 }
}

.truth { color: var(--slip); font-weight: 600; animation: appear 0.8s }
.truth.honest { color: var(--honest) }

footer { display: flex; align-items: center; justify-content: center; gap: 1rem; height: clamp(2.5rem, 8dvh, 4rem) }
.stakes { display: flex; align-items: center; gap: 0.6rem; color: var(--faint-ink) }
.stakes > span { min-width: 7.5em; font-variant-numeric: tabular-nums }
.pause { min-width: 6.5rem }

/* An upright screen has one bird to a row. In a large flock, the buttons go beside it. */
@media (max-aspect-ratio: 4 / 5) {
  div.flock { --columns: 1; --rows: var(--birds) }
  .large li { flex-direction: row }
  .large .tag { flex-wrap: wrap; align-content: end; gap: 0.2rem; width: 7.25rem; height: auto }
  .large button { min-width: 2.5rem; padding-inline: 0.5rem }
  .large button span { display: none }
  .large h2 { width: 100%; margin: 0; font-size: 1.1rem; text-align: center }
}
