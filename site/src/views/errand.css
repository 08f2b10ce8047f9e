.errand { display: grid; gap: 0.25rem; margin-bottom: 0.75rem; padding: 0.5rem 0.75rem; border-radius: 10px; background: var(--space) }
.errand ul { margin: 0; padding: 0; list-style: none }
.errand li { display: flex; gap: 0.45rem; align-items: center; margin: 0; line-height: 1.5 }
.errand li :global(svg) { flex: none; color: var(--mist) }
.errand p { margin: 0; color: var(--mist); font-size: 0.8rem }
.gloss { font: 600 1.05rem var(--serif) }
.tag { color: var(--gold); font-size: 0.72rem; font-weight: 700; letter-spacing: 0.06em; text-transform: uppercase }
.errand .said :global(svg) { color: var(--gold) }
.could { margin-left: auto; color: var(--mist); font-size: 0.8rem; text-align: right }
