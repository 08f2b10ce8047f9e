p { margin: 0 }

.strip { display: grid; grid-template-columns: repeat(auto-fill, minmax(min(17rem, 100%), 1fr)); gap: 0 0.9rem; margin: 0; padding: 0; list-style: none }

/* A subgrid keeps the pictures of a row level, however long their captions are. */
li {
  position: relative;
  display: grid;
  grid-row: span 3;
  grid-template-rows: subgrid;
  margin: 0 0 0.9rem;
  padding: 3px;
  border-radius: 5px;
  background: var(--paper);
  color: var(--ink);
  font: 0.95rem/1.25 var(--serif);
}
li:hover, li:has(:focus-visible) { box-shadow: 0 0 0 3px var(--orange) }
li.marked { background: #ffe6a1; box-shadow: 0 0 0 4px var(--gold) }
li > button, li > button:hover { position: absolute; inset: 0; width: 100%; height: 100%; background: none; cursor: pointer }

.meant { display: flex; gap: 0.5rem; align-items: center; padding: 0.25rem 0.4rem 0.4rem; font-style: italic }
.picture { position: relative }
.gesture, .stamp { position: absolute; padding: 0.1rem 0.45rem; font: 700 0.7rem/1.4 var(--font-sans) }
.gesture { bottom: 0; left: 0; background: var(--ink); color: var(--paper) }
.stamp { top: 0; right: 0; background: var(--teal) }
.answer { display: grid; gap: 0.25rem; align-content: start; padding: 0.45rem 0.45rem 0.4rem }
.still-done { padding: 0 0.3rem; border: 1.5px solid; border-radius: 3px; font: 700 0.68rem var(--font-sans); letter-spacing: 0.04em; text-transform: uppercase; vertical-align: 0.1em; white-space: nowrap }

.pips { display: grid; grid-template-columns: repeat(12, minmax(0, 1fr)); gap: 0.35rem }
.pip {
  display: grid;
  place-content: center;
  min-height: 4rem;
  padding: 0.15rem 0 0;
  border: 2px solid transparent;
  border-radius: 8px;
  background: var(--tile);
  font-size: 0.75rem;
  font-weight: 700;
  text-align: center;
}
button.pip { display: block }
button.pip:hover { border-color: var(--orange) }
.pip.rethought { border-color: var(--teal) }
.pip[aria-current="true"] { border-color: var(--gold) }
.pip.blank { border: 2px dashed var(--rule); background: none; color: var(--mist) }
.pip.next { border-color: var(--gold); color: var(--gold) }

@media (max-width: 56rem) {
  .pips { grid-template-columns: repeat(auto-fill, minmax(3.4rem, 1fr)) }
}

/* A high-contrast theme draws no shadows, and gives every border one color. */
@media (forced-colors: active) {
  li.marked { outline: 5px solid Highlight }
  .pip[aria-current="true"], button.pip[aria-current="true"]:hover { border-color: Highlight; background: Highlight; color: HighlightText }
  .pip.next { border: 2px solid Highlight }
}
