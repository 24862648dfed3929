.workbench { background: var(--paper); }
.workbench :global([role="tablist"]) { gap: 0; margin: 0; padding: 0; border: 0; }
.workbench :global([role="tabpanel"]) { display: block; margin: 0; padding: 0; }

.workbench :global([role="tab"]) {
  flex: 1 1 0;
  flex-direction: column;
  gap: 0;
  min-width: 0;
  height: auto;
  padding: 0.5rem 0.25rem 0.3rem;
  border-radius: 0;
  outline-offset: -4px;
}

.workbench :global([role="tab"][aria-selected="true"]) { color: #fff; background: #0b4552; outline-color: #fff; }

.name { position: relative; font: min(1rem, 3.6vw) var(--font-heading); }
.needy { position: absolute; top: 0; right: -0.6rem; padding: 0.22rem; border-radius: 50%; background: #e8552f; }
.signs { display: flex; align-items: center; gap: 0.15rem; width: 75%; height: 0.9rem; }
.chosen, .commissioned { display: flex; }
.chosen :global(svg) { width: 0.9rem; height: 0.9rem; fill: #f7dc8e; }
.growth { flex: 1; height: 3px; border-radius: 2px; background: #9b8a6648; }
.growth span { display: block; height: 100%; border-radius: inherit; background: #d29a26; }

figure { display: block; margin: 0; padding: 0.5rem 0; background: radial-gradient(#17707a, #0b4552 72%); }
figcaption { margin: 0; color: #d7f2ee; font: italic 1rem var(--font-heading); text-align: center; }

.about { display: grid; gap: 0.3rem; margin: 0; padding: 0.75rem 1.1rem 0.9rem; }
.about .row { --gap: 0.4rem; margin-top: 0.2rem; }
.about :global(.swatch) { width: 1rem; height: 1rem; }
.about .progress { margin-left: auto; color: var(--faint-ink); font-size: 0.8rem; font-variant-numeric: tabular-nums; }
strong { color: #b3330f; }
