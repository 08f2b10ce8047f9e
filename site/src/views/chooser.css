.chooser { display: grid; gap: 0.75rem; max-width: none }
p, h2, ul { margin: 0 }

header { display: grid; gap: 0.15rem; align-content: start }
header.scripted { min-height: 8rem }
.lead-in { color: var(--mist); font: italic 1rem/1.3 var(--serif) }
h2 { color: var(--paper); font: 600 1.6rem/1.2 var(--serif); letter-spacing: 0 }
h2 small { display: block; margin-top: 0.2rem; color: var(--mist); font: 600 0.8rem/1.4 var(--font-sans) }

.gestures { display: grid; grid-template-columns: repeat(4, minmax(0, 1fr)); gap: 0.5rem }

.tile {
  position: relative;
  display: grid;
  grid-template: auto 1fr / minmax(0, 1fr);
  gap: 0;
  padding: 0.35rem 0 0;
  overflow: hidden;
  border: 2px solid transparent;
  border-radius: 10px;
  background: var(--tile);
  cursor: pointer;
  transition: background 0.15s, border-color 0.15s;
}
.tile:hover { --beats: 6; background: #31417a }
.tile.hinted { border-color: var(--teal) }
.tile:has(:checked) { border-color: var(--gold); background: #31417a }
.tile:has(:focus-visible), .meaning:has(:focus-visible) { outline: 2px solid var(--paper); outline-offset: 2px }
.tile input, .meaning input { position: absolute; z-index: 1; inset: 0; width: 100%; height: 100%; margin: 0; opacity: 0; cursor: inherit }
.name { display: block; align-content: center; padding: 0.15rem 0; background: var(--space); font-size: 0.8rem; font-weight: 600; text-align: center }
.tile:has(:checked) .name { background: var(--gold); color: var(--ink) }
.flag { position: absolute; top: 0; left: 0; padding: 0 0.35rem; border-bottom-right-radius: 6px; background: var(--teal); color: var(--ink); font-size: 0.7rem; font-weight: 700 }

.decide { display: grid; gap: 0.5rem }
.senses { display: grid; gap: 0.35rem; align-content: start; min-height: 5.4rem; color: var(--mist); font-size: 0.9rem }
.senses b { color: var(--paper) }
ul { display: flex; flex-wrap: wrap; gap: 0.3rem; padding: 0; list-style: none }
li { margin: 0; padding: 0.05rem 0.6rem; border: 1px solid var(--rule); border-radius: 1rem; color: var(--paper) }
li.intended { border-color: var(--gold); background: var(--gold); color: var(--ink); font-weight: 600 }

/* The five lines push this down, and on a short screen it would be out of sight. */
.decide:has(.meanings) { position: sticky; z-index: 2; bottom: 0; padding: 0.35rem 0; background: var(--night) }
.chooser:has(.meanings) .tile input { scroll-margin-bottom: 14rem }
.meanings { display: flex; flex-wrap: wrap; gap: 0.3rem }
.meaning { position: relative; display: block; flex: 1 1 auto; padding: 0.2rem 0.6rem 0.25rem; border: 1px solid var(--rule); border-radius: 8px; background: var(--tile); color: var(--paper); font-size: 0.9rem; line-height: 1.2; cursor: pointer }
.meaning small { display: block; color: var(--mist); font-size: 0.72rem }
.meaning:hover { border-color: var(--gold) }
.meaning:has(:checked), .meaning:has(:checked) small { border-color: var(--gold); background: var(--gold); color: var(--ink) }

footer { display: flex; gap: 0.5rem; flex-wrap: wrap; justify-content: end; margin: 0; padding: 0; border: 0 }
footer .ghost, footer .leave, footer .cut { margin-right: auto }
footer .primary { flex: 1 1 5rem; max-width: 12rem; font-weight: 700 }

@media (prefers-reduced-motion: reduce) {
  .tile:hover { --beats: 0 }
}

/* Where the chooser is below the stage, its buttons would be off the screen once you had picked. */
@media (max-width: 40rem), (max-width: 56rem) and (orientation: portrait) {
  header.scripted, .senses { min-height: 0 }
  .gestures { grid-template-columns: repeat(6, minmax(0, 1fr)) }
  .decide.has-pick { position: sticky; z-index: 2; bottom: 0; padding: 0.5rem 0; border-top: 1px solid var(--rule); background: var(--night) }
  .tile input { scroll-margin-bottom: 10rem }
}

@media (max-width: 40rem) {
  .senses { font-size: 0.8rem }
  footer .ghost { padding-inline: 0.2rem; font-size: 0.85rem }
  h2 { font-size: 1.3rem }
  .gestures { grid-template-columns: repeat(4, minmax(0, 1fr)); gap: 0.3rem }
  .name { font-size: 0.7rem }
}

/* A window this short, as at 400% zoom, has no room for a gesture above the bar. */
@media (height < 24rem) {
  .decide:has(.meanings), .decide.has-pick { position: static }
  .tile input, .chooser:has(.meanings) .tile input { scroll-margin-bottom: 0 }
}

/* A high-contrast theme replaces the gold, so what's picked takes the theme's own highlight. */
@media (forced-colors: active) {
  .tile:has(:checked), .meaning:has(:checked), li.intended { forced-color-adjust: none; border-color: Highlight; background: Highlight; color: HighlightText }
  .tile:has(:checked) .name, .meaning:has(:checked) small { background: none; color: inherit }
  .tile:has(:checked) .flag { background: Canvas; color: CanvasText }
  .tile:has(:focus-visible), .meaning:has(:focus-visible) { outline-color: CanvasText }
}
