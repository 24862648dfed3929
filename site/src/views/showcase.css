.showcase { width: min(72rem, 100vw - 1rem); max-width: none; padding: 1rem; }
.showcase[open] { display: block; }

header {
  position: relative;
  display: flex;
  flex-wrap: wrap;
  align-items: center;
  gap: 0.25rem 0.75rem;
  margin: 0;
  padding: 0 2.75rem 0.6rem 0.4rem;
  border-bottom: 1px solid #e9c46a30;
}

h2 { margin-right: auto; }
.hint { color: var(--faint-ink); text-align: center; }
.close { position: absolute; top: 0; right: 0; }
.strands { display: flex; align-items: center; }
.large { display: block; width: 100%; max-height: 62dvh; }
.showcase :global(.zoomable), .showcase :global(.zoomable-frame) { margin: 0; border: 0; background: none; }

.labels { display: grid; grid-template-columns: repeat(auto-fill, minmax(16rem, 1fr)); gap: 0.5rem; margin-top: 0.6rem; }
.labels :global(li) { border-color: #e9c46a30; background: #2a1220; }
.label { display: grid; flex: 1; grid-template-columns: 1fr 6.5rem; align-items: center; gap: 0.2rem; }
.label h3 { margin: 0; font: 1.15rem var(--font-heading); }
.label small { grid-column: 1 / -1; color: var(--faint-ink); }
.trace { justify-self: start; margin-left: -0.5rem; }
.unpick { justify-self: end; }
.label .kept { grid-column: 2; text-align: end; }
.label .score { display: flex; align-items: center; gap: 0.3rem; color: var(--gilt); }

/* This keeps the zoom buttons clear of the cases. */
@media (max-width: 44rem) {
  .large { padding-bottom: 3rem; }
}
