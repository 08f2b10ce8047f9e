.all-mimed { display: grid; gap: 0.9rem; justify-items: start }
.all-mimed > * { margin: 0 }
.all-mimed h2 { font: 600 2rem/1.15 var(--serif); letter-spacing: 0 }
.all-mimed p:not(.eyebrow) { color: var(--mist); font: 1.15rem/1.45 var(--serif) }

section { margin-top: 0.5rem }
#heading { outline: none; font-size: 2rem }

.guess {
  position: sticky;
  bottom: 0;
  display: flex;
  flex-wrap: wrap;
  gap: 0.5rem;
  margin-inline: -0.5rem;
  padding: 0.75rem 0.5rem;
  border-top: 1px solid var(--rule);
  background: var(--night);
}
.guess .ghost { margin-right: auto }
.primary { min-width: 10rem; font-weight: 700 }

@media (max-width: 40rem) {
  #heading { font-size: 1.6rem }
  .guess .primary { flex: 1 0 100% }
}

/* A window this short has no room for a panel's picture above the bar. */
@media (height < 24rem) {
  .guess { position: static }
}
