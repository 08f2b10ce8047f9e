.help { width: min(36rem, calc(100vw - 1.5rem)); max-width: none }
h2 { outline: none; font-size: 1.6rem; letter-spacing: 0 }
h3 { margin-block: 1.25rem 0.4rem; font-size: 1.25rem; letter-spacing: 0 }
.example { --beats: 6; display: grid; grid-template-columns: minmax(5rem, 1fr) 2.2fr; gap: 1rem; align-items: end; padding: 0.75rem 0.75rem 0; border-radius: 10px; background: var(--tile) }
dl { display: block; margin: 0 0 0.3rem }
dt { color: var(--mist); font-size: 0.8rem }
dd { margin: 0 0 0.45rem; font: italic 1.1rem/1.2 var(--serif) }
ul { display: grid; gap: 0.5rem; padding: 0; list-style: none }
b { color: var(--gold) }

@media (prefers-reduced-motion: reduce) {
  .example { --beats: 0 }
}
