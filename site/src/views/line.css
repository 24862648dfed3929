.line { margin: 0; padding: 0; list-style: none; }

.generation {
  display: grid;
  grid-template-columns: min(13rem, 32%) minmax(0, 1fr);
  align-items: center;
  gap: 0.75rem;
  margin: 0;
  padding: 0.6rem 0;
  border-top: 1px solid #cdb89280;
}

.generation > svg { width: 100%; border-radius: 0.4rem; background: #0b4552; }

.unpicked {
  display: grid;
  place-items: center;
  aspect-ratio: 74 / 24;
  border: 1px dashed #a88f62;
  border-radius: 0.4rem;
  color: var(--faint-ink);
  font: italic 0.9rem/1.2 var(--font-heading);
  text-align: center;
}

h3 { display: inline; margin: 0 0.4rem 0 0; font: 500 1.15rem var(--font-heading); }
small { color: var(--faint-ink); }
.work :global(.wax) { display: inline; vertical-align: -0.2em; }
