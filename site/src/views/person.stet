// A whole person, who grows up, stoops and takes to a cane with age.
import ../words/cast { Looks }
import ./face { Face, Mood, aged }

pub table Outfit | top: Literal | sleeves: Literal | legs: Literal | collar: Literal {
  flight_suit    | "#7fd4f2"    | "#62bbdd"        | "#62bbdd"     | "#f4f8ff"
  amber_coat     | "#f4b860"    | "#df9d43"        | "#4a3a55"     | "#b8473f"
  green_coat     | "#6f9c82"    | "#5a846c"        | "#35344f"     | "#e8dcc0"
  plum_coat      | "#9a6a9c"    | "#825685"        | "#35344f"     | "#e8dcc0"
  red_coat       | "#cf6f62"    | "#b55a50"        | "#35344f"     | "#e8dcc0"
}

// The feet are at the origin, and an adult is about 300 high. One who reaches out has a hand at x
// = 66.
pub view Person(looks: Looks, age: Int, mood: Mood, outfit: Outfit, reaches_out: Bool = false) {
  growth = aged(age, 0, 17)
  stoop = aged(age, 58, 90)

  <g
    transform="scale({0.36 + 0.64 * growth - 0.06 * stoop})"
    stroke-linecap="round"
    stroke-linejoin="round"
  >
    <ellipse rx="52" ry="7" fill="#000" opacity="0.22"/>
    <path d="M -15 -120 L -16 -16 M 15 -120 L 17 -16" stroke={outfit.legs} stroke-width="25"/>
    <path d="M -22 -7 h 16 M 12 -7 h 18" stroke="#211c33" stroke-width="15"/>
    if age >= 72 {
      <path class="cane" d="M -56 0 L -48 -118" stroke="#c9976a" stroke-width="6"/>
    }
    <g transform="rotate({5.0 * stoop} 0 -120)">
      <Arms skin={looks.skin.color} outfit={outfit} reaches_out={reaches_out}/>
      <Torso outfit={outfit} girth={30.0 + 10.0 * aged(age, 30, 65)}/>
      <g transform="translate({4.0 * stoop} {-218.0 + 7.0 * stoop}) scale({1.7 - 0.7 * growth}) rotate({if reaches_out { 5 } else { 0 }}) translate(0 -46)">
        <Face looks={looks} age={age} mood={mood}/>
      </g>
      <path d="M -15 -220 Q 1 -209 17 -220" fill="none" stroke={outfit.collar} stroke-width="11"/>
    </g>
  </g>
}

view Arms(skin: Literal, outfit: Outfit, reaches_out: Bool) {
  (x, y) = if reaches_out { (66, -138) } else { (46, -122) }

  <path
    d="M -27 -206 Q -46 -180 -46 -134 M 27 -206 Q 44 -176 {x - if reaches_out { 7 } else { 0 }} {y - 12}"
    fill="none"
    stroke={outfit.sleeves}
    stroke-width="20"
  />
  <circle cx="-46" cy="-122" r="9" fill={skin}/>
  <circle cx={x} cy={y} r="9" fill={skin}/>
}

view Torso(outfit: Outfit, girth: F64) {
  hem = if outfit == :flight_suit { -112 } else { -84 }

  <path
    d="M -32 -204 Q -28 -222 0 -222 Q 28 -222 32 -204 Q {girth + 4.0} -150 {girth} {hem} H {-girth} Q {-girth - 4.0} -150 -32 -204 Z"
    fill={outfit.top}
  />
  <path d="M 1 -210 V {hem - 2}" stroke={outfit.sleeves} stroke-width="2.5"/>
  if outfit == :flight_suit {
    <rect
      x={-girth - 2.0}
      y="-132"
      width={2.0 * girth + 4.0}
      height="10"
      rx="3"
      fill={outfit.collar}
    />
    <circle cx="17" cy="-186" r="7" fill="#1b2a5c" stroke="#f4b860" stroke-width="2"/>
  } else {
    <path d="M 9 -182 v 0.1 M 9 -158 v 0.1 M 9 -134 v 0.1" stroke={outfit.legs} stroke-width="5"/>
    <path d="M -11 -214 L -15 -172" stroke={outfit.collar} stroke-width="11"/>
  }
}
