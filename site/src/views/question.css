.question { width: min(26rem, 100vw - 1rem); background: #151328; color: var(--ink) }
h2 { font: 500 1.7rem / 1.1 var(--font-heading) }
p { margin-block: 0.75rem 1.25rem; color: inherit; font-size: 1rem }
strong { color: var(--lamp); white-space: nowrap }
button { min-height: 2.75rem; padding-inline: 1.3rem; font: 600 1rem var(--font-sans) }
