// The harbor at dawn, which shows the years that have passed and what the twin did with them.
import ../rules/calendar { days_per_year }
import ../rules/life { Life }
import ../rules/matters { yes }
import ./starfield { Starfield }

pub const width = 1300.0
pub const height = 480.0

pub view Harbor(life: Life) {
  <defs>
    <linearGradient id="dawn" x2="0" y2="1">
      <stop offset="0" stop-color="#131a45"/>
      <stop offset="0.5" stop-color="#5a4680"/>
      <stop offset="0.82" stop-color="#d9838a"/>
      <stop offset="1" stop-color="#fbc88d"/>
    </linearGradient>
    <radialGradient id="sunrise">
      <stop offset="0" stop-color="#ffe9bd" stop-opacity="0.85"/>
      <stop offset="1" stop-color="#ffc98d" stop-opacity="0"/>
    </radialGradient>
  </defs>
  <rect width={width} height="310" fill="url(#dawn)"/>
  <Starfield width={width} height={170.0}/>
  <circle cx="650" cy="300" r="300" fill="url(#sunrise)"/>
  <circle cx="650" cy="312" r="40" fill="#fff4d6"/>
  <Town years={life.day / days_per_year}/>
  <rect y="310" width={width} height="80" fill="#4d548c"/>
  <path
    d="M 590 318 h 120 M 612 330 h 76 M 628 343 h 44 M 320 330 h 70 M 440 352 h 50 M 40 345 h 60 M 860 336 h 80 M 1090 354 h 60"
    stroke="#ffdfae"
    stroke-width="2.5"
    stroke-linecap="round"
    opacity="0.5"
  />
  if life.chose(yes(:workshop)) { <Boats/> }
  if life.chose(yes(:sea_wall)) {
    <path
      class="sea-wall"
      d="M 0 372 H {width}"
      stroke="#77709b"
      stroke-width="30"
      stroke-dasharray="62 2"
    />
  }
  <rect y="384" width={width} height="96" fill="#2a2748"/>
  <path d="M 0 385 H {width}" stroke="#544a74" stroke-width="4"/>
  <Rocket/>
  if life.journal.any(entry => entry.event == :happened(:pear_tree)) { <PearTree/> }
}

// A new tower goes up every six years.
view Town(years: Int) {
  for i in 0..min(years / 6, 12) {
    (x, tall) = (950 + i * 149 % 330, 70 + i * 12)
    <rect x={x} y={310 - tall} width="30" height={tall} rx={i} fill="#4c4175"/>
    <path
      d="M {x + 10} {326 - tall} V 290 M {x + 20} {340 - tall} V 290"
      stroke="#ffd9a0"
      stroke-width="3"
      stroke-dasharray="3 11"
      opacity="0.7"
    />
  }
  <path
    d="M 820 311 Q 960 262 1080 276 T 1300 250 V 311 Z M 0 311 V 268 Q 80 262 170 311 Z"
    fill="#383263"
  />
  for i in 0..9 {
    <g transform="translate({930 + i * 42} {306 - i * 7 % 16})">
      <path d="M -11 0 v -12 l 11 -9 l 11 9 v 12 Z" fill="#262248"/>
      <rect x="-2" y="-10" width="4" height="5" fill="#ffd9a0"/>
    </g>
  }
  <path d="M 44 278 l 4 -64 h 12 l 4 64 Z M 45 203 l 9 -9 l 9 9 Z" fill="#cfc3dc"/>
  <rect x="48" y="203" width="12" height="11" fill="#ffe9a8"/>
}

view Boats() {
  <g class="boats">
    for (x, size) in [(350, 0.7), (440, 1.0)] key x {
      <g transform="translate({x} {300.0 + 36.0 * size}) scale({size})">
        <path d="M -30 0 h 60 l -10 11 h -42 Z" fill="#7c3f3c"/>
        <path d="M 0 -3 V -68 Q 24 -36 27 -3 Z M -4 -3 V -54 L -26 -3 Z" fill="#fdeeda"/>
      </g>
    }
  </g>
}

view Rocket() {
  <g transform="translate(215 412)">
    <ellipse rx="95" ry="8" fill="#000" opacity="0.22"/>
    <path
      d="M -38 -130 Q -84 -80 -78 0 L -30 -46 Z M 38 -130 Q 84 -80 78 0 L 30 -46 Z"
      fill="#4f9fc4"
    />
    <path d="M -20 -40 h 40 l 8 24 h -56 Z" fill="#4a4668"/>
    <path d="M 0 -360 C 56 -290 54 -130 30 -38 H -30 C -54 -130 -56 -290 0 -360 Z" fill="#e9e4f2"/>
    <path
      d="M 0 -360 C -24 -280 -22 -130 -12 -38 H -30 C -54 -130 -56 -290 0 -360 Z"
      fill="#bdb6d6"
    />
    <circle cx="2" cy="-250" r="17" fill="#1b2a5c" stroke="#4f9fc4" stroke-width="6"/>
    <rect x="-10" y="-140" width="30" height="54" rx="13" fill="#ffdf9e"/>
    <path d="M -6 -86 V 0 M 16 -86 V 0" stroke="#8e89ad" stroke-width="3"/>
    <path d="M 5 -80 V 0" stroke="#8e89ad" stroke-width="22" stroke-dasharray="3 11"/>
  </g>
}

view PearTree() {
  <g class="pear-tree" transform="translate(1215 420)">
    <path
      d="M 0 0 V -130 M 0 -80 l -26 -40"
      stroke="#46303c"
      stroke-width="11"
      stroke-linecap="round"
    />
    <path
      d="M -34 -140 h 0.1 M 34 -144 h 0.1 M 0 -184 h 0.1"
      stroke="#3f6b5e"
      stroke-width="88"
      stroke-linecap="round"
    />
    <path
      d="M -46 -138 v 3 M -12 -190 v 3 M 22 -166 v 3 M 48 -130 v 3 M -6 -132 v 3"
      stroke="#e5d06c"
      stroke-width="9"
      stroke-linecap="round"
    />
  </g>
}
