.errand { display: grid; gap: 0.25rem; margin-bottom: 0.75rem; padding: 0.5rem 0.75rem; border-radius: 10px; background: var(--space) }
.errand ul { margin: 0; padding: 0; list-style: none }
.errand li { display: flex; gap: 0.45rem; align-items: center; margin: 0; line-height: 1.5 }
.errand li :global(svg) { flex: none; color: var(--mist) }
.errand p { margin: 0; color: var(--mist); font-size: 0.8rem }
.errand header { display: flex; gap: 0.5rem; align-items: baseline; justify-content: space-between }
.errand header p { color: var(--gold); font: 600 1rem/1.2 var(--serif) }
.gloss { font: 600 1.05rem var(--serif) }
.tag { color: var(--gold); font-size: 0.72rem; font-weight: 700; letter-spacing: 0.06em; text-transform: uppercase }
.errand .said :global(svg) { color: var(--gold) }
.could { margin-left: auto; color: var(--mist); font-size: 0.8rem; text-align: right }

.picker { display: flex; flex-wrap: wrap; gap: 0.5rem 2rem; align-items: center; justify-content: space-between; margin-bottom: 0.9rem; padding: 0.6rem 0.9rem; border-radius: 10px; background: var(--space) }
.picker hgroup, .picker p, .best { margin: 0 }
.picker hgroup p { font-size: 0.85rem }
.choices { display: grid; flex: 1 1 26rem; grid-template-columns: repeat(3, minmax(0, 1fr)); gap: 0.5rem }
.choices label { gap: 0.15rem; color: var(--mist); font-size: 0.8rem }
.choices select { color: var(--paper) }
.standing { min-width: 15rem; color: var(--mist); font-size: 0.85rem }
.par { color: var(--gold); font: 600 1.2rem var(--serif) }

@media (max-width: 40rem) {
  .choices { grid-template-columns: minmax(0, 1fr); gap: 0.3rem }
}

@media (forced-colors: active) {
  .errand li :global(svg), .errand .said :global(svg) { color: CanvasText }
}
