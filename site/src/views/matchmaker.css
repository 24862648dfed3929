h3 { margin: 0; font: 500 1.15rem var(--font-heading); }
.partner { display: flex; align-items: center; gap: 0.1rem 0.6rem; color: var(--primary); font-weight: 700; text-decoration: underline; }
.partner :global(.ideal) { width: 5rem; }

.mixer { display: grid; grid-template-columns: minmax(0, 1fr) 16rem; gap: 0.75rem 1.25rem; }
.mixer .stack { --gap: 0.4rem; }
.liking { display: grid; grid-template-columns: 4rem repeat(2, minmax(0, 1fr)); align-items: center; gap: 0.4rem; }

label {
  display: flex;
  align-items: center;
  gap: 0.5rem;
  margin: 0;
  padding: 0.3rem 0.5rem;
  border-radius: 0.5rem;
  background: #fffcf4;
  box-shadow: inset 0 0 0 1px #cdb892;
  line-height: 1.2;
}

label:has(:checked) { background: #e6f3f1; box-shadow: inset 0 0 0 2px var(--primary); }
label small { display: block; color: var(--faint-ink); }
.outcome { display: grid; align-content: start; gap: 0.3rem; min-height: 10.5rem; }

@media (max-width: 44rem) {
  .mixer { grid-template-columns: minmax(0, 1fr); }
  .outcome :global(.ideal) { max-width: 14rem; }
  .partner { flex-direction: column; align-items: start; }
  .partner :global(.ideal) { width: 3.6rem; }
  .partners :global(:is(th, td)) { padding-inline: 0.25rem; font-size: 0.8rem; }
}
