.necklace { display: flex; flex: 1; flex-direction: column; }

header {
  display: flex;
  align-items: center;
  gap: 0.25rem 0.5rem;
  min-height: 3rem;
  padding: 0.4rem 0.6rem 0.4rem 1.1rem;
  border-bottom: 1px solid #e9c46a30;
}

h2 { margin-right: auto; }
h2 small { display: inline-block; }
button { flex-shrink: 0; }
.display { position: relative; flex: 1; min-height: 10rem; }
.display :global(#strand) { position: absolute; width: 100%; height: 100%; will-change: transform; }

.display p {
  position: absolute;
  inset: 8% 34% auto;
  color: var(--faint-ink);
  font: italic 0.9rem/1.2 var(--font-heading);
  text-align: center;
}

/* The commissions make the other column long, and the cases would sink out of sight. */
@media (56rem < width < 74rem) {
  .necklace { max-height: 22rem; }
}

@media (min-width: 74rem) {
  .display { min-height: 8rem; }
}

.ledger { padding: 0 1rem 0.6rem; color: var(--faint-ink); font-size: 0.8rem; text-align: center; }
.ledger b { color: var(--gilt); font-variant-numeric: tabular-nums; }
