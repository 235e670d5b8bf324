.steps { display: grid; grid-template-columns: minmax(0, 1fr); gap: 1.5rem; padding: 0; list-style: none }
.steps > li { margin: 0; padding-inline-start: 1rem; border-inline-start: 3px solid var(--border) }
.step { display: grid; gap: 0.25rem }
.step > * { margin: 0 }

.earlier { margin-block-start: 0.75rem }
.earlier > summary { padding: 0.5rem 0.75rem; border-radius: var(--radius); background: var(--muted); overflow-wrap: anywhere }

/* An earlier result is faded, and its label stays in view below the bar, however far it's scrolled. */
.earlier[open] > summary { position: sticky; top: 3.25rem; z-index: 2; font-weight: 600 }
.earlier > .stack { --gap: 2rem; margin-block-start: 1rem; filter: saturate(0.3) }
