.board { font-family: ui-monospace, Menlo, Consolas, "DejaVu Sans Mono", monospace; font-weight: 700 }
.board .case { fill: #27233a }
.board .heading { fill: #b9b5cc; font-size: 58px; letter-spacing: 8px }
.board .name { fill: #ffcf3f; text-transform: uppercase }
.board .status { fill: #fff; font-size: 104px; text-anchor: end }
.board.home .status { fill: #7be5a4 }

.badge-heart { cursor: pointer; outline: none }
.badge-heart[aria-disabled="true"] { opacity: 1; pointer-events: none }
.badge-heart :is(.target, .reach) { fill: transparent }
.badge-heart:hover .target { fill: #ffffff26 }
.badge-heart:focus-visible .target { stroke: #ffcf3f; stroke-width: 36 }
.badge-heart .heart { fill: transparent; stroke: #d6eeee; stroke-width: 11; stroke-linejoin: round }
.badge-heart[aria-checked="true"] .heart { fill: #ff6f8b; stroke: #fff }

.cord { fill: none; stroke-width: 20; stroke-linecap: round; stroke-linejoin: round }
.cord.edge { stroke: #fff; stroke-width: 34 }
.pin { fill: #fff; stroke: #27233a; stroke-width: 14; stroke-linejoin: round }
.pin.family { fill: #ff6f8b }

.joy path { fill: #ff6f8b }

.notice { pointer-events: none }
.notice .ring { fill: none; stroke: #b86e00; stroke-width: 16; stroke-dasharray: 44 30 }
.notice .strip { fill: #ffcf3f; stroke: #b86e00; stroke-width: 16 }
.notice.moving .ring { stroke: #2c59c4 }
.notice.moving .strip { fill: #bfe0f2; stroke: #2c59c4 }
.notice text { fill: #27233a; font-size: 92px; font-weight: 700; text-anchor: middle }

.invitation ellipse {
  fill: #ffffff80;
  stroke: #8b7f86;
  stroke-width: 10;
  stroke-dasharray: 26 34;
  stroke-linecap: round;
}

.invitation text { fill: #5f5566; font-size: 78px; font-weight: 600; text-anchor: middle }

@media (prefers-reduced-motion: no-preference) {
  .joy path { opacity: 0; animation: drift 1.8s ease-out infinite }
  .joy g:nth-child(2) path { animation-delay: 0.6s }
  .joy g:nth-child(3) path { animation-delay: 1.2s }
}

@keyframes drift {
  0% { opacity: 0; transform: translateY(90px) scale(0.3) }
  25% { opacity: 1 }
  100% { opacity: 0; transform: translateY(-300px) scale(1.2) }
}
