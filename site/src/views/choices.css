.practice-choices {
  display: grid;
  flex: 1;
  align-content: center;
  gap: clamp(0.5rem, 2.5dvh, 1.5rem) 2rem;
  width: min(100%, 26rem);
  max-width: none;
  margin-inline: auto;
  padding: 0.25rem 1rem 0.5rem;
}

.flock-plan { display: grid; grid-template-columns: repeat(3, minmax(0, 1fr)); align-content: start; gap: 0.5rem }
.option { grid-column: 1 / -1 }

fieldset { display: grid; gap: 0.25rem; margin: 0; padding: 0; border: 0 }
fieldset span { line-height: 1.25 }
small { display: block; color: var(--faint-ink) }

.row { grid-column: 1 / -1; justify-content: center }
.row button { min-width: 6rem }

/* A short window has room for the actors only beside the rest. */
@media (max-height: 32rem) and (min-width: 40rem) {
  .practice-choices { grid-template-columns: 1fr 1fr; width: min(100%, 46rem) }
}
