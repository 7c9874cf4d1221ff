.mark {
  stroke-width: 15;
  stroke-linecap: round;
  stroke-linejoin: round;
}

.paper { fill: #fffaf0 }
.cheeks { fill: #ffc0b8 }
