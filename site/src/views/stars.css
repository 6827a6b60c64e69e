.stars { display: inline-flex; gap: 2px; color: #6f6890 }
.stars span { display: flex }
.earned { color: var(--lamp) }
.earned :global(svg) { fill: currentColor }
