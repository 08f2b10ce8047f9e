.stage {
  --beats: 6;
  --drifts: infinite;
  margin: 0;
  overflow: hidden;
  border: 4px solid var(--paper);
  border-radius: 6px;
  outline: none;
  background: var(--paper);
  color: var(--ink);
  font: 1.125rem/1.35 var(--serif);
  scroll-margin: 0.5rem;
}

p { margin: 0 }
.above { display: flex; gap: 0.6rem; align-items: center; min-height: 2.6rem; padding: 0.2rem 0.7rem 0.4rem; font-style: italic }
figcaption { display: grid; align-content: center; gap: 0.2rem; min-height: 4.6rem; margin: 0; padding: 0.5rem 0.7rem 0.3rem; color: inherit; font: inherit }

.rethink { margin-top: 0.2rem; padding-top: 0.35rem; border-top: 1px dashed #b9ab86; font-size: 0.9em }

@media (prefers-reduced-motion: reduce) {
  .stage { --beats: 0; --drifts: 0 }
}

@media (max-width: 40rem) {
  .stage { font-size: 1rem }
}
