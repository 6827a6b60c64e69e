.title {
  display: grid;
  flex: 1;
  grid-template-columns: minmax(0, 4fr) minmax(0, 3fr);
  gap: 0.5rem 2rem;
  width: min(100%, 72rem);
  margin-inline: auto;
  padding: 0 1.5rem 4dvh;
}

.host { position: relative; min-height: 8rem }

.story { display: grid; align-content: center; gap: 0.8em; font: clamp(1rem, min(4.4vw, 2.8dvh), 1.45rem) / 1.4 var(--font-heading) }
.story strong { color: var(--slip); font-weight: 600 }
.story .honest { color: var(--honest) }
.story .row { margin-top: 0.5rem }
.story button { min-height: 2.75rem; padding-inline: 1.3rem; font: 600 1rem var(--font-sans) }

/* In a short or a narrow window, the story gets wider so that its buttons stay in view. */
@media (max-height: 37rem), (max-width: 48rem) {
  .title { grid-template-columns: minmax(0, 1fr) minmax(0, 2fr); column-gap: 1rem }
}

/* In a small or a very short one, everything closes up to make room for four buttons. */
@media (max-height: 48rem) and (max-width: 48rem), (max-height: 24rem) {
  .title { padding-bottom: 0.5rem }
  .host { min-height: 6rem }
  .story { gap: 0.5em; line-height: 1.3 }
  .story .row { gap: 0.25rem }
  .story button { padding-inline: 0.5rem }
}

@media (max-aspect-ratio: 4 / 5) {
  .title { grid-template: 1fr auto / minmax(0, 1fr) }
}
