path { fill: none; stroke-linecap: round; stroke-linejoin: round; }

.abdomen { stroke: #e3dca8; stroke-width: 8.6; }
.segments { stroke: #b7ad74; stroke-width: 8.2; stroke-dasharray: 0.4 2.6; stroke-linecap: butt; }
.plate { fill: #b97a35; stroke: #5c3715; stroke-width: 0.3; }
.plate.pale { fill: #d6b46e; }
.head { fill: #cf8f3e; stroke: #5c3715; stroke-width: 0.3; }
.markings { stroke: #6e4219; stroke-width: 0.35; }
.eyes { stroke: #1c1006; stroke-width: 1.4; }
.glints { stroke: #fff; stroke-width: 0.4; }
.legs path { stroke: #d9a45a; stroke-width: 0.9; }
.legs path:nth-child(1) { transform-origin: 0 3px; }
.legs path:nth-child(2) { transform-origin: 3.5px 3px; --beat: -0.16s; }
.legs path:nth-child(3) { transform-origin: 6.5px 2px; }

.walking .legs path, .working .legs path:last-child {
  animation: stride 0.16s var(--beat, 0s) ease-in-out infinite alternate;
}

.walking .left path { animation-direction: alternate-reverse; }
.grub.still .legs path { animation-play-state: paused; }
.forebody { transition: translate 0.4s, scale 0.4s; }
.withdrawn .forebody { translate: -18px; scale: 1 0.45; }
.withdrawn > path { translate: -5px; }

@keyframes stride { from { rotate: -11deg; } to { rotate: 11deg; } }

.wings { animation: flutter 0.09s ease-in-out infinite alternate; }
.fore { fill: #ecd3a0e8; }
.hind { fill: #fff6e0b0; }
.veins { stroke: #96703a; stroke-width: 0.4; }
.antenna { stroke: #d9a45a; stroke-width: 0.6; }

@keyframes flutter { to { scale: 1 0.6; } }
