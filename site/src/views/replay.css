.replay {
  display: grid;
  flex: 1;
  grid-template: "strip onward" auto "panel panel" 1fr / minmax(0, 1fr) auto;
  gap: 0.5rem min(2rem, 2.5vw);
  width: min(100%, 76rem);
  margin-inline: auto;
  padding: clamp(0.25rem, 2dvh, 1rem) clamp(0.75rem, 3vw, 2.5rem);
  animation: appear 0.5s;
}

.strip { grid-area: strip; container-type: inline-size }
.onward { grid-area: onward; align-self: center }

/* A large flock's tabs share out a narrow strip, and then give up their icons. */
@container (max-width: 30rem) {
  .crowded :global([role=tablist]) { column-gap: 0 }
  .crowded :global([role=tab]) { flex: auto; justify-content: center }
}

@container (max-width: 24rem) {
  .crowded :global(svg) { display: none }
}

.panel {
  grid-area: panel;
  display: grid;
  grid-template-columns: minmax(0, 4fr) minmax(0, 3fr);
  gap: 0.5rem 2rem;
  margin: 0;
  padding: 0;
}

/* The notes beside it may run past the bottom of a short window, but the bird and its slider mustn't. */
.stage { display: grid; grid-template: 1fr auto / minmax(0, 1fr); max-height: calc(76dvh - 4.5rem) }
.close-up { position: relative; min-height: 8rem }

.gauge { position: absolute; top: 0.5rem; display: grid; color: var(--slip) }
.gauge strong { font: 500 clamp(1.8rem, 6dvh, 3.2rem) / 1 var(--font-heading) }
.gauge span { color: var(--faint-ink) }

.slow {
  position: absolute;
  inset: 0.75rem 0 auto auto;
  color: var(--lamp);
  font: italic 1.15rem var(--font-heading);
  animation: appear 0.4s;
}

.notes { display: grid; align-content: center; gap: clamp(0.3rem, 1.2dvh, 0.8rem) }
.notes h2 { color: var(--slip); font: 500 clamp(1.25rem, 3.6dvh, 2rem) / 1.15 var(--font-heading) }
.notes p { font-size: clamp(0.875rem, min(2.4vw, 2.1dvh), 1.1rem); line-height: 1.45 }
.trace { position: relative; height: clamp(4rem, 15dvh, 10rem) }
.notes input { width: 100%; margin: 0 }
.gauge.honest, .notes .honest { color: var(--honest) }

@media (max-aspect-ratio: 4 / 5) {
  .replay { display: flex; flex-direction: column }
  .panel { flex: 1; grid-template: 1fr auto / minmax(0, 1fr) }
  .close-up { min-height: 10rem }
  .trace { height: clamp(4rem, 10dvh, 10rem) }
  .strip :global(svg) { display: none }

  /* This gets the focus, which would scroll the verdict away if it were below the window. */
  .onward { position: sticky; bottom: 0.5rem; align-self: stretch }
  .notes input, .notes button { scroll-margin-bottom: 4rem }
}
