// The face that the twins share, at any age.
import colors { Color }
import palette
import ../words/cast { Hairstyle, Looks }

// Both grays are cool, since every skin is warm.
const iron = colors.rgb(118, 122, 131)
const silver = colors.rgb(230, 233, 238)
const white = colors.rgb(255, 255, 255)
const black = colors.rgb(0, 0, 0)

// Hair has at least this contrast with the skin, where 1 is none.
const least_contrast = 1.8

pub type Mood = joyful | calm | grave

// How far along a change is that starts at one age and is complete at another, from 0 to 1.
pub fn aged(age: Int, from: Int, to: Int) -> F64 {
  (F64(age - from) / F64(to - from)).clamp(0.0, 1.0)
}

fn mix(from: Color, to: Color, share: F64) -> Color {
  ((lightness, a, b), target) = (from.to_oklab(), to.to_oklab())
  colors.oklab(
    lightness + (target.0 - lightness) * share,
    a + (target.1 - a) * share,
    b + (target.2 - b) * share,
  )
}

// Hair goes from its own color to iron, and then to silver. It skips the shades that are about as
// light as the skin, and on a fair skin it stops short of them.
fn hair_color(looks: Looks, age: Int) -> Color {
  (red, green, blue) = looks.hair
  young = colors.rgb(u8(red), u8(green), u8(blue))
  hair = mix(mix(young, iron, aged(age, 40, 52)), silver, aged(age, 52, 76))
  skin = colors.parse(looks.skin.color) else panic("a skin has a color")
  goes_lighter =
    hair.to_oklab().0 > skin.to_oklab().0 and palette.contrast(white, skin) >= least_contrast
  var share = 0.0
  loop {
    shade = mix(hair, if goes_lighter { white } else { black }, share)
    if palette.contrast(shade, skin) >= least_contrast { return shade }
    share += 0.005
  }
}

// The head is centered on the origin, and is about 60 wide and 76 high.
pub view Face(looks: Looks, age: Int, mood: Mood) {
  <g
    class="face"
    style.color="{hair_color(looks, age)}"
    stroke-linecap="round"
    stroke-linejoin="round"
  >
    <HairBehind style={looks.hairstyle}/>
    <rect x="-9" y="26" width="18" height="24" rx="8" fill={looks.skin.shade}/>
    <g fill={looks.skin.color}>
      <ellipse cx="-30" cy="4" rx="6.5" ry="9"/>
      <ellipse cx="30" cy="4" rx="6.5" ry="9"/>
      <path d="M -29 -6 C -29 -46 29 -46 29 -6 C 30 24 {14.0 + 8.0 * aged(age, 40, 80)} 37 0 37 C {-14.0 - 8.0 * aged(age, 40, 80)} 37 -30 24 -29 -6 Z"/>
    </g>
    <HalfFace looks={looks} age={age} mood={mood}/>
    <g transform="scale(-1 1)"><HalfFace looks={looks} age={age} mood={mood}/></g>
    <path d="M -3.5 13 Q 0 16 3.5 13" fill="none" stroke={looks.skin.shade} stroke-width="2"/>
    <Mouth mood={mood}/>
    <path d={fringe(looks.hairstyle)} fill="currentColor"/>
  </g>
}

view HalfFace(looks: Looks, age: Int, mood: Mood) {
  <circle cx="18" cy="15" r="6" fill="#e2574c" opacity={0.24 - 0.16 * aged(age, 25, 70)}/>
  <g fill="none" stroke={looks.skin.shade} stroke-width="1.2">
    <path d="M 8 14 Q 14 19 13 26" opacity={aged(age, 32, 55)}/>
    <path d="M 20 2 l 5 -2 M 20 4 l 5 2" opacity={aged(age, 36, 58)}/>
    <path d="M 0 -14 Q 7 -14 13 -12.5 M 0 -18 Q 6 -18 10 -17" opacity={aged(age, 42, 66)}/>
    <path
      d="M 8 8 Q 12 11 17 8 M 22 16 Q 22 24 17 30 M 0 31.5 l 4 0.7"
      opacity={aged(age, 56, 78)}
    />
  </g>
  <path
    d={if mood == :grave { "M 6 -8 Q 12 -7 18 -4" } else { "M 7 -7 Q 12 -10 18 -7" }}
    fill="none"
    stroke="currentColor"
    stroke-width="2.4"
  />
  if mood == :joyful {
    <path d="M 8 4 Q 12 -1 16 4" fill="none" stroke="#261a1c" stroke-width="2.2"/>
  } else {
    <ellipse cx="12" cy="3" rx="2.7" ry={3.4 - aged(age, 45, 85)} fill="#261a1c"/>
  }
  if age >= 52 {
    <g class="glasses" fill="none" stroke="#43303a" stroke-width="1.3">
      <circle cx="12.5" cy="3" r="9"/>
      <path d="M 0 1 L 3.5 2 M 21.5 2 L 29 0"/>
    </g>
  }
}

view Mouth(mood: Mood) {
  match mood {
    :joyful => <path
      d="M -9 20 Q 0 22 9 20 Q 7 29 0 29 Q -7 29 -9 20 Z"
      fill="#fff"
      stroke="#6e2c2c"
      stroke-width="1.6"
    />
    :calm => <path d="M -8 22 Q 0 28 8 22" fill="none" stroke="#6e2c2c" stroke-width="2"/>
    :grave => <path d="M -6 25 Q 0 23 6 25" fill="none" stroke="#6e2c2c" stroke-width="2"/>
  }
}

view HairBehind(style: Hairstyle) {
  <g fill="currentColor">
    match style {
      :bob => <path d="M -36 -8 C -38 -56 38 -56 36 -8 L 39 26 Q 36 36 22 35 H -22 Q -36 36 -39 26 Z"/>
      :bun => <circle cy="-45" r="14"/>
      :cropped => <ellipse cy="-17" rx="32" ry="25"/>
      :curls => for turn in -4..=4 {
        <circle cy="-34" r="13" transform="translate(0 -5) rotate({turn * 25})"/>
      }
    }
  </g>
}

table fringe(style: Hairstyle) -> Literal {
  :bob     => "M -31 0 C -38 -52 38 -52 31 0 Q 26 -20 11 -27 Q -4 -19 -22 -17 Q -28 -12 -31 0 Z"
  :bun     => "M -30 -1 C -38 -53 38 -53 30 -1 Q 24 -22 0 -27 Q -24 -22 -30 -1 Z"
  :cropped => "M -30 -2 C -38 -40 -12 -46 4 -44 L 16 -48 L 16 -42 C 34 -38 33 -18 30 -2 L 23 -22 Q 0 -27 -22 -21 Z"
  :curls   => "M -31 -6 C -34 -50 34 -50 31 -6 Q 22 -10 22 -21 Q 12 -18 8 -25 Q 0 -19 -8 -25 Q -12 -18 -22 -21 Q -22 -10 -31 -6 Z"
}

// A head and shoulders. The clothes take the color of whichever twin's class is around it.
pub view Portrait(looks: Looks, age: Int, mood: Mood = :calm, label: Str) {
  <svg class="portrait" viewBox="-62 -62 124 130" role="img" aria-label={label}>
    <path class="shoulders" d="M -48 70 Q -46 42 0 41 Q 46 42 48 70 Z"/>
    <Face looks={looks} age={age} mood={mood}/>
  </svg>
}
