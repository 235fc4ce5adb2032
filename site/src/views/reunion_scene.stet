// The drawing of the twins on the quay, at their two ages.
import browser
import ../rules/calendar { launch_age, launch_year, year_of }
import ../rules/homecoming { Homecoming }
import ../rules/relatives { Relation, Relative }
import ../session
import ../words/cast { Hairstyle, Looks, Skin }
import ./face { Mood }
import ./harbor { Harbor, height, width }
import ./person { Outfit, Person }

const ground = 430

// The pilot's label is centered underfoot. A long one grows away from the twin's, and then shrinks.
const label_center = 576.0
const label_end = 640.0
const widest_label = 300.0

// The family lines up beside the twin, or beside the headstone.
fn place_in_line(home: Homecoming, position: Int) -> Int {
  (if home.life.died_on is none { 850 } else { 940 }) + position * 92
}

// The left and right ends of the stretch of quay that has someone on it, or someone's name.
fn crowd(home: Homecoming, label_width: F64) -> (F64, F64) {
  left = min(if home.twin.has_dog { 395.0 } else { 485.0 }, label_end - label_width - 16.0)
  (left, F64(place_in_line(home, home.family().size) - 20))
}

// A narrow screen crops the scenery at each side, and then shrinks the drawing to fit everyone in.
pub view ReunionScene(home: Homecoming) {
  var label_width = 0.0
  live age = session.game.pilot_age()
  live is_alive = home.life.died_on is none
  live mood: Mood = if @is_alive { :joyful } else { :grave }

  (left, right) = crowd(home, @label_width)
  left_share = 100.0 * left / (left + width - right)

  <div class="frame">
    <svg
      class="scene"
      viewBox="0 0 {width} {height}"
      style.max-width="{100.0 * width / (right - left)}%"
      style.left="{left_share}%"
      style.translate="{-left_share}%"
      role="img"
      aria-label="On the quay at dawn, you at {@age} {if @is_alive { "hold hands with" } else { "remember" }} {session.cast.twin} at {home.twin_age()}"
    >
      <Harbor life={home.life}/>
      for i, relative in home.family() {
        <g transform="translate({place_in_line(home, i)} {ground - 12})">
          <Kin relative={relative} mood={if @is_alive { :calm } else { :grave }}/>
        </g>
      }
      <g class="the-twin" transform="translate(716 {ground})">
        <g transform="scale(-1 1)" opacity={if @is_alive { 1.0 } else { 0.42 }}>
          <Person
            looks={session.cast.looks}
            age={home.twin_age()}
            mood={if @is_alive { :joyful } else { :calm }}
            outfit={:amber_coat}
            reaches_out={true}
          />
        </g>
        <text class="name twin" x="8" y="35">"{session.cast.twin}, {home.twin_age()}"</text>
      </g>
      <g class="the-pilot" transform="translate(584 {ground})">
        <Person
          looks={session.cast.looks}
          age={@age}
          mood={@mood}
          outfit={:flight_suit}
          reaches_out={true}
        />
      </g>
      <PilotsLabel key={(session.name, @age)} age={@age} width={edit @label_width}/>
      if home.life.died_on is some(day) { <Headstone day={day}/> }
      if home.twin.has_dog { <Dog/> }
    </svg>
  </div>
}

// A name can be in any script, so only the browser knows how wide it is. "You" always fits.
view PilotsLabel(age: Int, edit width: F64) {
  var scale = 1.0

  fn fit(text: SVGTextElement) {
    length = if session.name is none { 0.0 } else { text.get_computed_text_length() }
    @width = min(length, widest_label)
    if length > widest_label { @scale = widest_label / length }
  }

  <text
    class="name pilot"
    transform="translate({min(label_center, label_end - @width / 2.0)} {ground + 35}) scale({@scale})"
    on.mount={fit(element)}
  >
    <tspan>{session.name else "You"}</tspan>", {age}"
  </text>
}

view Kin(relative: Relative, mood: Mood) {
  (name, outfit) = match relative.relation {
    :partner => (session.cast.partner, Outfit.green_coat)
    :first_child => (session.cast.child, Outfit.plum_coat)
    :second_child => (session.cast.second_child, Outfit.red_coat)
    :grandchild => ("Grandchild", Outfit.green_coat)
  }

  <g transform="scale(-0.8 0.8)">
    <Person looks={looks_of(relative.relation)} age={relative.age} mood={mood} outfit={outfit}/>
  </g>
  <text class="kin" y="26">"{name}, {relative.age}"</text>
}

fn looks_of(relation: Relation) -> Looks {
  twins = session.cast.looks
  hairstyle = Hairstyle.all[(Int(twins.hairstyle) + 1 + Int(relation)) % Hairstyle.all.size]
  if relation != :partner { return Looks { ..twins, hairstyle } }
  Looks { skin: Skin.all[(Int(twins.skin) + 1) % Skin.all.size], hairstyle, hair: (60, 44, 40) }
}

view Headstone(day: Int) {
  <g class="headstone" transform="translate(826 {ground})">
    <path d="M -46 0 V -76 C -46 -128 46 -128 46 -76 V 0 Z" fill="#b9b2cf"/>
    <text y="-68" font-size="22">{session.cast.twin}</text>
    <text y="-44" font-size="15">"{launch_year - launch_age}–{year_of(day)}"</text>
    <path d="M -30 0 l -4 -16 M -22 0 v -22 M -14 0 l 5 -15" stroke="#3f6b5e" stroke-width="2"/>
    <path
      d="M -34 -17 h 0.1 M -22 -23 h 0.1 M -9 -16 h 0.1"
      stroke="#f4b860"
      stroke-width="10"
      stroke-linecap="round"
    />
  </g>
}

view Dog() {
  <g
    class="dog"
    transform="translate(455 {ground})"
    fill="none"
    stroke="#c98f5a"
    stroke-linecap="round"
  >
    <path d="M -20 -38 H 16" stroke-width="28"/>
    <path
      d="M -26 -30 L -30 -3 M -15 -30 V -3 M 11 -30 V -3 M 21 -30 L 25 -3 M -30 -46 q -14 -6 -12 -22"
      stroke-width="8"
    />
    <path d="M 26 -60 h 2" stroke-width="27"/>
    <path d="M 34 -57 h 13" stroke-width="14"/>
    <path d="M 21 -68 l -5 15" stroke="#7a4c2c" stroke-width="10"/>
    <path d="M 33 -64 h 0.1 M 52 -60 h 0.1" stroke="#211c33" stroke-width="5"/>
  </g>
}
