.log {
  display: grid;
  flex: 1;
  place-content: center;
  justify-items: center;
  grid-template-columns: minmax(0, 60rem);
  gap: 0.6rem;
  padding: 0 0.5rem 0.5rem;
  text-align: center;
  animation: appear 0.8s;
}

ol {
  display: grid;
  grid-template-columns: repeat(4, minmax(0, 1fr));
  gap: 0.5rem 0;
  width: 100%;
  margin: 0 0 0.75rem;
  padding: 0;
  list-style: none;
}

li { margin: 0 }
.portrait { position: relative; height: clamp(5rem, min(15dvh, 22vw), 11rem) }
h2 { font: italic 500 clamp(1rem, 3vw, 1.25rem) / 1.2 var(--font-heading) }
p { min-height: 1.5em; color: var(--faint-ink); overflow-wrap: anywhere }
.retry { display: flex; margin: 0.2rem auto 0 }
.row { justify-content: center }

@media (max-width: 34rem) {
  ol { grid-template-columns: repeat(2, minmax(0, 1fr)); order: 1 }
  .best { margin-top: 0.75rem }
}
