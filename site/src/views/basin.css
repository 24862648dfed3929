.basin {
  position: relative;
  width: min(100%, max(100dvh - 14.5rem, 24rem));
  aspect-ratio: 1;
  cursor: crosshair;
  touch-action: none;
  user-select: none;
  border-radius: 50%;
  box-shadow: 0.2rem 0.4rem 0 #8f4a2c, 0.8rem 1.2rem 1.8rem #4a2c1059;
}

.shadow { stroke: #02171e55; stroke-width: 22; stroke-linecap: round; }

.splash {
  fill: none;
  stroke: #e3fffb;
  opacity: 0;
  transform-box: fill-box;
  transform-origin: center;
  animation: spread 1s ease-out;
}

@keyframes spread { from { scale: 0.1; opacity: 0.9; } }
