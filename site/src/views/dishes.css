.dishes {
  display: grid;
  grid-template-columns: repeat(8, minmax(0, 1fr));
  gap: 0.5rem 0;
  width: min(100%, 44rem);
  margin: 0;
  padding: 0;
  border: 0;
}

.dish {
  position: relative;
  display: flex;
  flex-direction: column;
  align-items: center;
  gap: 0.35rem;
  font-size: 0.8rem;
  white-space: nowrap;
}

.dish input { position: absolute; z-index: 1; inset: 0; width: 100%; height: 100%; opacity: 0; cursor: pointer; }
.dish small { color: var(--faint-ink); font: inherit; font-weight: 400; font-variant-numeric: tabular-nums; }

.dish svg {
  width: 3.2rem;
  height: 3.2rem;
  border-radius: 50%;
  box-shadow: 2px 4px 6px #4a2c1050;
  transition: scale 0.15s;
}

.dish:hover svg { scale: 1.06; }
.dish:has(:checked) { font-weight: 700; }
.dish:has(:checked) svg { outline: 3px solid var(--primary); outline-offset: 2px; }
.dish:has(:focus-visible) span { outline: 2px solid var(--primary); outline-offset: 1px; border-radius: 4px; }

.actions { display: flex; flex-wrap: wrap; align-items: center; justify-content: center; gap: 0.5rem; }
.actions p { width: 20rem; color: var(--faint-ink); text-align: center; }

@media (max-width: 40rem), (56rem < width < 74rem) {
  .dishes { grid-template-columns: repeat(4, minmax(0, 1fr)); }
}
