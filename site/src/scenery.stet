// The parts of the hall that nobody draws. Their colors are in scenery.css.
import ./hall { barrier_start }

pub view Backdrop() {
  <defs>
    <linearGradient id="dawn" x1="0" y1="0" x2="0" y2="1">
      <stop offset="0" stop-color="#bfe0f2"/>
      <stop offset="0.6" stop-color="#fbeadb"/>
      <stop offset="1" stop-color="#ffd7b0"/>
    </linearGradient>
  </defs>
  <rect fill="url(#dawn)" width={hall.width} height="1900"/>
  <circle class="sun" cx="3320" cy="1440" r="300"/>
  <path class="cloud" d="M 900 520 h 420 M 1040 450 h 200 M 2700 560 h 520 M 2860 490 h 240"/>
  <path
    class="plane"
    d="M 0 0 q 20 -26 80 -26 h 80 l 70 -70 h 30 l -40 70 h 70 l 34 -40 h 22 l -18 62 q -30 26 -110 26 h -170 q -40 0 -48 -22 Z"
  />
  <path
    class="skyline"
    d="M 680 1900 V 1470 h 520 v -50 h 300 v 50 h 1140 l 20 -250 l -40 -30 v -70 h 170 v 70 l -40 30 l 20 250 H 4000 V 1900 Z"
  />
  <path class="window-bars" d="M 1350 0 V 1900 M 2010 0 V 1900 M 2670 0 V 1900 M 3330 0 V 1900"/>
  <rect class="ceiling" width={hall.width} height="150"/>
  <rect class="wall" width={barrier_start} height="1900"/>
}

pub view Doors(is_open: Bool) {
  <rect class="sign" x="80" y="680" width="520" height="150" rx="24"/>
  <text class="sign-words" x={hall.doors} y="784">"Arrivals"</text>
  <rect class="doorway" x="60" y="880" width="560" height="1020"/>
  for side in [-1, 1] {
    <g transform="translate({hall.doors + side * 280} 880) scale({-side} 1)">
      <rect class="door" class.open={is_open} width="280" height="1020"/>
    </g>
  }
}

// This goes over the traveler while they're still behind the doors.
pub view FrostedGlass() {
  <rect class="frost" x="60" y="880" width="560" height="1020"/>
  <g class="nudge">
    <rect class="sign" x="110" y="1960" width="560" height="150" rx="75"/>
    <text class="sign-words" x="390" y="2064">"Drag me →"</text>
  </g>
}

pub view Barrier() {
  <rect class="floor" y="1900" width={hall.width} height="700"/>
  <path class="tiles" d="M 0 2090 H 4000 M 0 2340 H 4000"/>
  for tile in 0..9 {
    <line class="tiles" x1={tile * 500} y1="1900" x2={tile * 620 - 480} y2={hall.height}/>
  }
  <path class="way" d="M 340 1960 C 420 2300 640 2470 1100 2470 H 3900"/>
  <rect class="panel" x={barrier_start} y={hall.rail} width="3300" height="320"/>
  for post in 0..6 {
    <rect
      class="post"
      x={barrier_start - 18 + post * 660}
      y={hall.rail}
      width="36"
      height="340"
      rx="10"
    />
  }
  <line class="rail" x1={barrier_start} y1={hall.rail} x2={hall.width} y2={hall.rail}/>
}
