h2, h3, p, dl, dd, ol { margin: 0 }

.ending { display: grid; gap: 1.5rem; margin-top: 0.5rem }
header { display: grid; grid-template-columns: minmax(0, 5fr) minmax(0, 6fr); gap: 1rem 2rem; align-items: center }
.picture { --beats: 6; --drifts: infinite; overflow: hidden; border: 4px solid var(--paper); border-radius: 6px }
.news { display: grid; gap: 0.6rem }
h2 { outline: none; font: 600 2.2rem/1.1 var(--serif); letter-spacing: 0 }
.verdict { color: var(--gold); font: italic 1.2rem/1.3 var(--serif) }
.epilogue { color: var(--mist); font: 1.15rem/1.45 var(--serif) }
.score { display: flex; flex-wrap: wrap; gap: 0.5rem 2rem; margin-top: 0.4rem; padding-top: 0.8rem; border-top: 1px solid var(--rule) }
.score > div { display: block }
dt { color: var(--mist); font-size: 0.8rem }
dd { font: 600 1.2rem var(--serif) }
.result { display: grid; gap: 0.15rem; padding-top: 0.6rem; border-top: 1px solid var(--rule); color: var(--mist); font-size: 0.9rem }
.errand-verdict { color: var(--paper); font: 600 1.2rem var(--serif) }

.printout { display: grid; grid-template-columns: 1fr 1fr; gap: 1.75rem 1.5rem; padding: 1.75rem 2rem; border-radius: 6px; background: var(--paper); color: var(--ink); font: 1.1rem/1.35 var(--serif) }
h3 { margin-bottom: 0.4rem; color: inherit; font: 700 1.3rem var(--serif); letter-spacing: 0 }

.chart { grid-column: 1 / -1 }
.chart span { color: var(--voice) }

.transcripts { display: grid; grid-column: 1 / -1; grid-template-columns: subgrid }
.transcripts section { display: grid; grid-row: span calc(var(--lines) + 1); grid-template-rows: subgrid; min-width: 0 }
.transcripts h3 { margin: 0; padding-bottom: 0.3rem; border-bottom: 4px solid var(--voice) }
.yours { --voice: var(--your-ink); --wash: #ffdfc2 }
.hers { --voice: var(--her-ink); --wash: #c9ebdf }
ol { display: grid; grid-row: span var(--lines); grid-template-rows: subgrid; padding: 0; list-style: none }
ol li { display: flex; gap: 0.9rem; align-items: center; margin: 0; padding: 0.4rem 0.5rem; border-bottom: 1px solid #e3d7b8 }
li.apart { background: var(--wash) }
li.apart .words { font-weight: 700 }
li.parting { border-top: 3px dashed var(--rust) }
.mimed { display: grid; flex: none; justify-items: center; width: 6.4rem; font: 600 0.72rem/1.5 var(--font-sans); white-space: nowrap }
.mimed :global(svg) { width: 3.8rem; border-radius: 6px; background: var(--tile) }
.aside { color: #4a5068; font-size: 0.85em }
.here { color: var(--rust); font: 700 0.72rem/1.8 var(--font-sans); letter-spacing: 0.08em; text-transform: uppercase }

.note ul { margin: 0; padding-left: 1.2rem }
.note li { margin: 0 0 0.2rem }
.aftermath .deed { color: var(--rust) }
details { margin-top: 0.5rem; padding: 0; border: 0; background: none }
summary { width: fit-content; color: var(--her-ink); font: 700 0.9rem var(--font-sans); cursor: pointer }

footer { display: flex; flex-wrap: wrap; gap: 0.5rem }
footer .ghost { margin-right: auto }
footer .primary { font-weight: 700 }

@media (prefers-reduced-motion: reduce) {
  .picture { --beats: 0; --drifts: 0 }
}

/* The words take the theme's color, so a line under each says whose thread is whose. */
@media screen and (forced-colors: active) {
  .chart span { forced-color-adjust: none; border-bottom: 4px solid var(--voice); color: CanvasText }
}

/* The two versions stay side by side even on a phone, since that's the point of them. */
@media screen and (max-width: 48rem) {
  header { grid-template-columns: minmax(0, 1fr) }
  h2 { font-size: 1.7rem }
  .score { display: grid; grid-template-columns: 1fr 1fr }
  .printout { gap: 1.25rem 0.5rem; padding: 1rem 0.6rem; font-size: 0.95rem }
  h3 { font-size: 1rem }
  ol li { flex-direction: column; gap: 0.2rem; align-items: start; padding-inline: 0.35rem }
  .mimed { display: flex; gap: 0.4rem; align-items: center; width: auto }
  .mimed :global(svg) { width: 2.2rem }
  .note { grid-column: 1 / -1 }
}

@media print {
  .ending, .ending :is(.verdict, .epilogue, .eyebrow, dt, .result, .errand-verdict) { color: var(--ink) }
  .ending { display: block; print-color-adjust: exact }
  .printout { display: block; margin-top: 1rem; padding: 0; background: none; font-size: 0.9rem }
  .printout > * + * { margin-top: 1.25rem }

  /* Subgrids slip and overlap where a sheet ends, so on paper all the lines are in one plain grid. */
  .transcripts { grid-auto-flow: column; grid-template: auto repeat(var(--lines), auto) / repeat(2, minmax(0, 1fr)); column-gap: 1.5rem }
  .transcripts section, ol { display: contents }
  .yours :is(h3, li) { grid-column: 1 }
  .hers :is(h3, li) { grid-column: 2 }

  /* Chromium ignores break-after in a grid, so an empty box that can't break ties the first two rows. */
  .transcripts::before { content: ""; grid-area: 1 / 1 / 3 / 3; break-inside: avoid }
  .transcripts h3 { grid-row: 1 }
  .transcripts li:first-child { grid-row: 2 }
  ol li, .chart, .note { break-inside: avoid }
  footer, details { display: none }
}
