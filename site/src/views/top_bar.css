header {
  display: flex;
  align-items: center;
  min-height: 2.75rem;
  padding: 0 clamp(0.75rem, 2vw, 1.5rem);
}

button { flex: none }
button:first-of-type { margin-left: auto }

.progress { display: flex; gap: min(1.1em, 2.5vw); color: #d5cfe8; white-space: nowrap }
.progress strong { color: var(--lamp) }

/* Where End practice leaves too little room, the tally goes on a second line. */
.practicing .progress { flex-wrap: wrap; row-gap: 0; line-height: 1.2 }

/* These keep clear of the title, which style.css has moved up between them. */
@media (max-height: 32rem) and (min-width: 40rem) {
  .practicing .progress { max-width: calc(50vw - 11rem) }
}

@media (max-width: 23rem) {
  button { padding-inline: 0.25rem }
  button :global(svg) { display: none }
}
