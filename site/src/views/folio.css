/* It hangs from the top, so that its controls stay put as what's under them changes. */
.folio {
  --background: var(--paper);
  --faint-ink: #6a5640;
  width: min(48rem, 100vw - 1rem);
  max-width: none;
  max-height: 92dvh;
  margin-block: 4dvh auto;
  padding: 0.75rem 1rem 1rem;
  color: var(--ink);
  background: var(--paper);
}

.folio > .stack { --gap: 0.75rem; }
header { display: flex; align-items: center; justify-content: space-between; margin: 0; padding: 0; }
