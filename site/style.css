@import "stet/look";

@palette { color: #14606c; gray: warm }

:root {
  --font-heading: "Iowan Old Style", "Palatino Linotype", Palatino, Georgia, "Liberation Serif", serif;
  --ink: #33261a;
  --faint-ink: #6a5640;
  --paper: #fdf8ec;
  --gilt: #e9c46a;
}

/* The page is paved in limestone, laid on the diagonal. */
body {
  background:
    radial-gradient(circle at 25% 20%, #fff9e8c0, transparent 65%),
    repeating-linear-gradient(45deg, #a5824a24 0 1.5px, transparent 1.5px 84px),
    repeating-linear-gradient(-45deg, #a5824a24 0 1.5px, transparent 1.5px 84px),
    #ecdcbd;
}

main {
  display: grid;
  grid-template-columns: minmax(0, 1.2fr) minmax(0, 1fr);
  align-content: start;
  gap: 0.75rem 2rem;
  max-width: 100rem;
  min-height: 100dvh;
  margin: 0 auto;
  padding: 1rem 2rem;
  overflow-x: clip;
  color: var(--ink);
  background: none;
}

main > header {
  grid-column: 1 / -1;
  display: flex;
  flex-wrap: wrap;
  align-items: center;
  justify-content: space-between;
  gap: 0.5rem 1rem;
}

h1 { font-size: 2rem; font-weight: 500; line-height: 1.1; letter-spacing: 0; }
h2 { margin: 0; font: 500 1.4rem var(--font-heading); letter-spacing: 0; }
h2 small { margin-left: 0.3rem; color: var(--faint-ink); font: 0.8rem var(--font-sans); }
main > header > :is(hgroup, .row) > p { color: var(--faint-ink); }
main > header > .unsaved { flex: 1 1 12rem; max-width: max-content; }

main p { margin: 0; }
main :is(.row, .actions) > button:where(:not(.primary)) { background: #fffcf4; box-shadow: inset 0 0 0 1px #cdb892; }
main .row > button[aria-pressed="true"] { color: var(--primary-foreground); background: var(--primary); }

.courtyard { display: grid; justify-items: center; align-content: start; gap: 0.75rem; }
.panels { display: flex; flex-direction: column; gap: 0.75rem; z-index: 1; }
.panel { flex-shrink: 0; overflow: hidden; border-radius: 0.9rem; box-shadow: 0.3rem 0.5rem 1.2rem #4a2c1040; }
.velvet { --faint-ink: #dcc3c8; color: #fbeedd; background: radial-gradient(at 50% 65%, #4d1f35, #22101c); }
.definitions { position: absolute; width: 0; height: 0; }

/* At the foot of the window, Stet's own notices would cover the buttons under the dishes. */
#notices:not(dialog *) { top: 0.4rem; bottom: auto; font-size: 0.8rem; }

/* Where there's room, the commissions stand beside the basin. Otherwise they're under the dishes. */
@media (min-width: 74rem) {
  main { grid-template-columns: minmax(0, 1.32fr) minmax(0, 1fr); column-gap: 1.25rem; max-width: 112rem; }
  .courtyard { grid-template-columns: minmax(0, 1fr) 10rem; }
  .courtyard > :is(.dishes, .actions) { grid-column: 1 / -1; }
  .courtyard > .commissions { grid-area: 1 / 2; }
}

@media (max-width: 56rem) {
  main { grid-template-columns: minmax(0, 1fr); padding: 1rem 0.75rem; }
  h1 { font-size: 1.7rem; }
}

@media (prefers-reduced-motion: reduce) {
  main * { animation: none !important; transition: none !important; }
}
