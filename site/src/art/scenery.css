svg {
  position: absolute;
  inset: 0;
  width: 100%;
  height: 100%;
  overflow: visible;
  pointer-events: none;
  will-change: transform;
}

.inlay { fill: #bff3ee04; stroke: #bff3ee14; stroke-width: 0.8; }
.spring { fill: #0a404e70; stroke: #9fe0d850; stroke-width: 0.8; }
.sprig { filter: drop-shadow(2px 4px 3px #3b24105c); }

.swirl {
  fill: none;
  stroke: #d6fffa24;
  stroke-width: 1.4;
  stroke-linecap: round;
  stroke-dasharray: 70 9 22 12 4 10;
  animation: turn 40s linear infinite;
}

.swirl.inner { animation-duration: 17s; }

@keyframes turn { to { rotate: 1turn; } }
