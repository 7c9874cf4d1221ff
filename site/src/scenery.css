.sun { fill: #fff3cf }
.skyline { fill: #efc6ae }
.ceiling { fill: #e7dccb }
.wall { fill: #f0e6d6; cursor: default }
.floor { fill: #e9dcc7; cursor: ew-resize }
.sign { fill: #ffcf3f }
.doorway { fill: #56587a }
.panel { fill: #3f8f93; cursor: ew-resize }
.post { fill: #c9d3d8 }

.cloud, .window-bars, .tiles, .way, .rail {
  fill: none;
  stroke-linecap: round;
}

.cloud { stroke: #fff; stroke-width: 90; opacity: 0.7 }
.window-bars { stroke: #fff; stroke-width: 20; opacity: 0.65 }
.tiles { stroke: #dccdb4; stroke-width: 6 }
.way { stroke: #ffcf3f; stroke-width: 26; stroke-dasharray: 80 90 }
.rail { stroke: #e8eef0; stroke-width: 48 }
.door { fill: #d5ecf0; stroke: #a9b7bf; stroke-width: 16; transition: transform 0.3s }
.door.open { transform: scaleX(0.12) }
.frost { fill: #d5ecf066; stroke: #a9b7bf; stroke-width: 16; cursor: grab }
.nudge { cursor: grab }
.sign-words { fill: #27233a; font-size: 88px; font-weight: 700; text-anchor: middle }

.plane {
  fill: #fff;
  transform: translate(3300px, 440px) rotate(-6deg);
}

@media (prefers-reduced-motion: no-preference) {
  .plane { animation: land 40s -8s linear infinite }
  .nudge { animation: nudge 0.9s ease-in-out infinite alternate }
}

@keyframes nudge {
  to { transform: translateX(50px) }
}

@keyframes land {
  from { transform: translate(4100px, 330px) rotate(-6deg) }
  to { transform: translate(200px, 800px) rotate(-6deg) }
}
