header {
  display: flex;
  align-items: center;
  min-height: 2.75rem;
  padding: 0 clamp(0.75rem, 2vw, 1.5rem);
}

button { margin-left: auto }

.progress { display: flex; gap: min(1.1em, 2.5vw); color: #d5cfe8; white-space: nowrap }
.progress strong { color: var(--lamp) }

@media (max-width: 23rem) {
  button { padding-inline: 0.25rem }
  button :global(svg) { display: none }
}
