.hand { fill: #fffaf0; stroke: #27233a; stroke-width: 12 }
.arm { stroke-width: 92; stroke-linecap: round }

.collar {
  fill: none;
  stroke: #ffffffa0;
  stroke-width: 22;
  stroke-linecap: round;
  stroke-linejoin: round;
}
