path { fill: none; stroke-linecap: round; stroke-linejoin: round; }

.abdomen { stroke: #e3dca8; stroke-width: 8.6; }
.segments { stroke: #b7ad74; stroke-width: 8.2; stroke-dasharray: 0.4 2.6; stroke-linecap: butt; }
.plate { fill: #b97a35; stroke: #5c3715; stroke-width: 0.3; }
.plate.pale { fill: #d6b46e; }
.head { fill: #cf8f3e; stroke: #5c3715; stroke-width: 0.3; }
.markings { stroke: #6e4219; stroke-width: 0.35; }
.eyes { stroke: #1c1006; stroke-width: 1.4; }
.glints { stroke: #fff; stroke-width: 0.4; }
.legs path { stroke: #d9a45a; stroke-width: 0.9; }
