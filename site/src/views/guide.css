.guide { width: min(46rem, 100vw - 1rem); max-width: none; background: #151328; color: var(--ink) }
h2 { font: 500 1.7rem / 1.1 var(--font-heading) }
p { min-height: 3em; font-size: 1rem }
.warning { margin-top: 0.25rem; min-height: 0; color: var(--lamp); font-size: 0.875rem; line-height: 1.3 }

.pair { display: grid; grid-template-columns: 1fr 1fr }
figure { margin: 0 }
figure div { position: relative; height: clamp(7rem, min(28dvh, 38vw), 17rem) }
figcaption { color: var(--ink); font: italic 1.25rem var(--font-heading); text-align: center; white-space: nowrap }
.slipping { color: var(--slip) }

.keys { margin-top: 0.75rem; min-height: 0; color: var(--faint-ink); font-size: 0.875rem; text-align: center }

@media (max-width: 23rem) {
  .guide :global([role=tablist]) { justify-content: space-between; column-gap: 0 }
}

/* The birds give up the height that the warning takes. */
@media (max-height: 35rem) {
  figure div { height: 6.25rem }
}

/* A short window has room for the birds only beside the note. */
@media (max-height: 30rem) and (min-width: 36rem) {
  .lesson { display: grid; grid-template-columns: 4fr 3fr; gap: 1rem }
  p { line-height: 1.3 }
}
