@import "stet/look";

@palette { color: #ff8a4c; gray: cool }

:root {
  --ink: #141a2e;
  --night: #0d1226;
  --space: #182248;
  --tile: #26335f;
  --rule: #39467a;
  --mist: #b3bddc;
  --paper: #fbf3df;
  --orange: #ff8a4c;
  --gold: #ffcb52;
  --teal: #4fc4b5;
  --red: #e2483d;
  --rust: #a8321c;
  --your-ink: #c8501a;
  --her-ink: #13756b;
  --deed-ink: #34508f;
  --serif: "Iowan Old Style", "Palatino Linotype", Palatino, Georgia, "Liberation Serif", serif;
  --font-heading: var(--serif);
  --font-size: 15px;

  /* The look's own surfaces, turned from gray to the colors of the night. */
  color-scheme: dark;
  --background: var(--night);
  --card: var(--space);
  --popover: var(--space);
  --accent: light-dark(#e4e8f4, var(--tile));
  --secondary: light-dark(#e4e8f4, var(--tile));
  --muted: var(--space);
  --muted-foreground: var(--mist);
  --border: var(--rule);
}

html, body { background: var(--night) }

.page { max-width: 80rem; min-height: 100dvh; margin: 0 auto; padding: 0 1.5rem 3rem; background: none; color: var(--paper) }

[role="tabpanel"] { padding: 0 }

.window { display: grid; grid-template-columns: minmax(0, 8fr) minmax(22rem, 4.6fr); grid-template-rows: auto 1fr; gap: 0.9rem 2rem; align-items: start }
.beside { grid-row: span 2 }

.so-far { margin-top: 2rem }
hgroup { margin-bottom: 1rem }
h2 { font-family: var(--serif) }
hgroup h2 { margin: 0; font-size: 1.4rem; letter-spacing: 0 }
hgroup .eyebrow { color: var(--gold) }
hgroup p { max-width: 46rem; margin: 0.2rem 0 0; color: var(--mist) }

.eyebrow { margin: 0; color: var(--gold); font: 700 0.75rem/1.6 var(--font-sans); letter-spacing: 0.1em; text-transform: uppercase }

/* A panel's number, wherever it's shown. */
.panel-number {
  display: inline-grid;
  flex: none;
  place-items: center;
  width: 1.6rem;
  height: 1.6rem;
  border-radius: 50%;
  background: var(--ink);
  color: var(--paper);
  font: 700 0.8rem/1 var(--font-sans);
}

/* Every deed has the same color, so it gives no hint of whether you wanted it. */
.deed { color: var(--deed-ink); font-weight: 700 }

@media (max-width: 40rem), (max-width: 56rem) and (orientation: portrait) {
  .page { padding-inline: 0.75rem }
  .window { grid-template-columns: minmax(0, 1fr) }
  .beside { grid-row: auto }
}

/* The theme has its own color for a button that's disabled, which fading would make unreadable. */
@media (forced-colors: active) {
  button:disabled { opacity: 1 }
}

@media print {
  :root { color-scheme: light }
  html, body { background: none }
  .page { padding: 0; color: var(--ink) }
}
