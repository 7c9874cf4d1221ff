.hand { fill: #fffaf0; stroke: #27233a; stroke-width: 12 }
.arm { stroke-width: 92; stroke-linecap: round }

.collar {
  fill: none;
  stroke: #ffffffa0;
  stroke-width: 22;
  stroke-linecap: round;
  stroke-linejoin: round;
}

.traveler { cursor: grab; outline: none }
.traveler:focus-visible .shadow { stroke: #2c59c4; stroke-width: 18 }
.shadow { fill: #27233a22 }
.jacket { fill: #f47f3c }
.case { fill: #3b4a8c }
.wheel { fill: #27233a }

.sleeve, .leg, .handle, .straps {
  fill: none;
  stroke-linecap: round;
  stroke-linejoin: round;
}

.sleeve { stroke: #e06c2a; stroke-width: 66 }
.leg { stroke: #3a3752; stroke-width: 62 }
.handle { stroke: #7b8394; stroke-width: 18 }
.straps { stroke: #ffcf3f; stroke-width: 14 }
