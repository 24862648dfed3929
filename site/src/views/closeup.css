svg { display: block; width: 100%; will-change: transform; }
rect, .cut { fill: none; stroke: currentColor; stroke-width: 0.45; }
text { fill: currentColor; font-size: 3px; }

.overlaps { color: #ff9d8f; }
.unwanted { color: #d9d3c0; }
.fits, .snug { color: #a9f5b8; }
.cut { color: #fff; stroke-dasharray: 1.2 0.9; }
.held { animation: offer 0.2s ease-out; }
.glued { color: #fff; animation: fade 0.5s ease-in forwards; }
svg :global(.tube) { transition: transform 0.4s; }

@keyframes offer { from { translate: 9px; opacity: 0; } }
@keyframes fade { to { opacity: 0; } }
