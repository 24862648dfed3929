.commissions { container-type: inline-size; z-index: 1; width: 100%; max-width: 46rem; }
h2 { margin: 0 0 0.35rem; font-size: 1.15rem; }
ul { display: grid; gap: 0.5rem; margin: 0; padding: 0; }

li {
  display: grid;
  align-content: start;
  gap: 0.3rem;
  margin: 0;
  padding: 0.45rem;
  border-radius: 0.6rem;
  background: var(--paper);
  box-shadow: 0.1rem 0.15rem 0.5rem #4a2c1040;
  font-size: 0.8rem;
  line-height: 1.3;
}

li :global(.ideal) { max-width: 10rem; }
.shortfall { color: #9c2b0c; font: inherit; }
.wanted { display: flex; align-items: center; gap: 0.3rem; color: #9c1b26; font-size: 0.8rem; font-weight: 700; }
.wanted :global(.wax) { flex: none; }

@container (min-width: 17rem) {
  ul { grid-template-columns: repeat(3, minmax(0, 1fr)); }
}
