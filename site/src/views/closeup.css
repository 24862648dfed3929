/* In a grid, the drawing would have the page laid out again on every frame. */
.closeup { position: relative; padding-right: 7rem; will-change: transform; }
.closeup > svg { display: block; width: 100%; will-change: transform; }
rect, .cut { fill: none; stroke: currentColor; stroke-width: 0.45; }

ul { position: absolute; inset: 0 0 0 auto; display: grid; grid-template-rows: repeat(3, 1fr); width: 7rem; margin: 0; padding: 0; }
.trial { display: flex; align-items: center; gap: 0.25rem; margin: 0; font-size: 0.85rem; white-space: nowrap; }
.trial svg { flex: none; width: 1.4rem; height: 1.4rem; }

.overlaps { color: #ff9d8f; }
.unwanted { color: #d9d3c0; }
.fits, .snug { color: #a9f5b8; }
.cut { color: #fff; stroke-dasharray: 1.2 0.9; }
.held { animation: offer 0.2s ease-out; }
.glued { color: #fff; animation: fade 0.5s ease-in forwards; }
svg :global(.tube) { transition: transform 0.4s; }

@keyframes offer { from { translate: 9px; opacity: 0; } }
@keyframes fade { to { opacity: 0; } }
