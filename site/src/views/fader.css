.fader { display: flex; align-items: center; justify-content: center; gap: 0.75rem; color: var(--faint-ink) }
.fader input { width: min(16rem, 50%) }
