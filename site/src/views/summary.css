.summary {
  display: grid;
  flex: 1;
  place-content: center;
  justify-items: center;
  gap: clamp(0.5rem, 3dvh, 1.75rem);
  padding: 0.5rem 0.75rem;
  text-align: center;
  animation: appear 0.5s;
}

h2 { color: var(--faint-ink); font: italic 500 1.1rem / 1.2 var(--font-heading) }
dl { display: flex; flex-wrap: wrap; justify-content: center; gap: 0.5rem clamp(1.25rem, 6vw, 3.5rem); margin: 0 }
dt { color: var(--faint-ink); font-weight: 400 }
dd { margin: 0; font: 500 clamp(1.4rem, 4vw, 2.2rem) / 1.2 var(--font-heading) }
strong { color: var(--lamp) }
