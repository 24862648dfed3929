.basin {
  position: relative;
  width: min(100%, max(100dvh - 15.2rem, 24rem));
  margin-bottom: 0.6rem;
  aspect-ratio: 1;
  cursor: crosshair;
  touch-action: none;
  user-select: none;
  border-radius: 50%;
  box-shadow: 0.2rem 0.4rem 0 #8f4a2c, 0.8rem 1.2rem 1.8rem #4a2c1059;
}

.basin.paused :global(.swirl) { animation-play-state: paused; }
.shadow { stroke: #02171e40; stroke-width: 21; stroke-linecap: round; }
.watched circle { fill: #ffffff0d; stroke: #fff9; stroke-width: 0.7; stroke-dasharray: 2 2.7; }

.watched text {
  fill: #fff;
  stroke: #083540b0;
  stroke-width: 2.5;
  stroke-linejoin: round;
  paint-order: stroke;
  font: italic 12px var(--font-heading);
  text-anchor: middle;
}

.splash {
  fill: none;
  stroke: #e3fffb;
  opacity: 0;
  transform-box: fill-box;
  transform-origin: center;
  animation: spread 1s ease-out;
}

@keyframes spread { from { scale: 0.1; opacity: 0.9; } }

.flight { animation: fly-off 5s ease-in forwards; }

/* She dries her wings on the water for a moment, and then rises toward us and away. */
@keyframes fly-off {
  0% { scale: 0.3; opacity: 0; }
  15%, 35% { scale: 1; translate: 0; rotate: 0deg; opacity: 1; }
  85% { opacity: 1; }
  100% { scale: 2.6; translate: 330px -60px; rotate: -25deg; opacity: 0; }
}
