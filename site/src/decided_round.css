.winner-card { display: flex; flex-wrap: wrap; align-items: center; gap: 1rem 2rem; padding: 1.5rem; border-radius: calc(var(--radius) * 1.5); background: var(--selected) }
.set-aside { padding: 1.5rem; border-radius: calc(var(--radius) * 1.5); background: var(--muted) }
.about { display: grid; flex: 1 1 20rem; gap: 0.5rem; min-width: 0 }
.about > * { margin: 0 }
.about h2 { font-size: clamp(1.375rem, 4vw, 1.875rem); line-height: 1.2 }
.eyebrow { display: flex; align-items: center; gap: 0.4rem; color: var(--primary-text); font-weight: 600 }

.own-charge { display: block; min-width: 11rem; padding: 1rem 1.25rem; border-radius: var(--radius); background: var(--card) }
.own-charge dd { margin: 0 }
.own-charge dt + dd { font-size: 2rem; font-weight: 700; line-height: 1.2 }
