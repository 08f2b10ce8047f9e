header { display: flex; flex-wrap: wrap; gap: 0.4rem 1.5rem; align-items: center; padding: 0.6rem 0 0.8rem }
h1 { margin: 0 auto 0 0; font-size: 1.7rem; letter-spacing: 0 }
h1 em { color: var(--gold) }

.walks { gap: 0.25rem; margin: 0; border: 0; box-shadow: none }
.walks :global([role="tab"]) { height: auto; padding: 0.25rem 0.8rem 0.35rem }
.walk { display: grid; line-height: 1.25; text-align: left }
.walk b { font: 600 1rem/1.25 var(--serif) }
.walk small { color: var(--mist); font-size: 0.72rem; font-weight: 400 }
.tools { display: flex }

@media screen and (max-width: 56rem) {
  header { gap: 0.2rem 0.5rem }
  h1 { font-size: 1.25rem }
  .walks { order: 1; width: 100% }
  .walks :global([role="tab"]) { flex: 1; padding-inline: 0.2rem }
}

/* On a phone the buttons show only their icons, and keep their words for a screen reader. */
@media screen and (max-width: 40rem) {
  .tools span { position: absolute; width: 1px; height: 1px; overflow: hidden; clip-path: inset(50%) }

  /* Four tabs fit only if their small print can take two lines. */
  .walks :global([role="tab"]) { flex: 1 1 0; align-items: start; min-width: 0 }
  .walk small { white-space: normal }
  .progress { white-space: nowrap }
}

@media (forced-colors: active) {
  .walk small { color: inherit }
}

@media print {
  .walks, .tools { display: none }
  h1, h1 em { color: var(--ink) }
}
