// The map of the stars, with the ship and the letters that are on their way.
import ../rules/calendar { in_years }
import ../rules/space { Mark, Point, earth }
import ../rules/stars { Star }
import ../session
import ./camera { Camera, height, whole_sky, width }
import ./planner
import ./starfield { Starfield }

const glide_ms = 700.0

live is_choosing =
  not session.is_running and (session.is_replanning or session.game.ship.port() is not none)

live wanted_camera = match session.game.ship.status {
  :flying(voyage) if not @is_choosing =>
    Camera.framing([earth, voyage.start.place, voyage.to.place()])
  else => whole_sky
}

var lens = whole_sky

task glide {
  restart on @wanted_camera

  from = @lens
  if from != @wanted_camera and not Window.matches_media("(prefers-reduced-motion: reduce)") {
    started = await Window.next_frame()
    loop {
      share = (await Window.next_frame() - started) / glide_ms
      if share >= 1.0 { break }
      @lens = from.toward(@wanted_camera, share * share * (3.0 - 2.0 * share))
    }
  }

  @lens = @wanted_camera
}

pub view StarMap() {
  <svg
    class="map"
    class.choosing={@is_choosing}
    viewBox="0 0 {width} {height}"
    role="img"
    aria-label="A map of the nearby stars, with your ship and the letters on their way"
  >
    <Starfield width={width} height={height}/>
    <RangeRings/>
    <Route/>
    <Mail/>
    for star in Star.all { <StarMark star={star}/> }
    <ShipMark/>
  </svg>
}

view RangeRings() {
  (x, y) = @lens.project(earth)

  for light_years in [5, 10, 20, 30] {
    radius = F64(light_years) * @lens.scale
    <circle class="range" cx={x} cy={y} r={radius}/>
    if light_years > 5 {
      <text class="range-name" x={x - radius * 0.85} y={y - radius * 0.527}>
        "{light_years} light-years"
      </text>
    }
  }
}

// Where the ship is going, or would go if the form were sent.
live heading = match session.game.ship.status {
  :flying(voyage) if not @is_choosing => voyage.to
  else => planner.destination
}

view Route() {
  live track = session.game.ship.track().map(mark => @lens.project(mark.place))

  (x1, y1) = @lens.project(session.game.ship.now.place)
  (x2, y2) = @lens.project(@heading.place())

  <polyline class="track" points={@track.map(((x, y)) => "{x},{y}").join(" ")}/>
  <line class="course" x1={x1} y1={y1} x2={x2} y2={y2}/>
}

table star_color(star: Star) -> Literal {
  :sun                                     => "#f4b860"
  :proxima or :barnard or :ross or :gliese => "#ff8a6b"
  :sirius or :altair or :fomalhaut         => "#dbe8ff"
  else                                     => "#fff0b8"
}

// Clicking a star is a shortcut for the planner's list, which also works by the keyboard.
view StarMark(star: Star) {
  live is_living = session.game.survey.life_found_at() == star
  live remark = if @is_living {
    " · life!"
  } else if session.game.survey.visit_to(star) is not none {
    " ✓"
  } else {
    ""
  }

  (x, y) = @lens.project(star.place())

  <g
    class="star"
    role="presentation"
    class.chosen={star == @heading}
    class.living={@is_living}
    data-star={star.name}
    transform="translate({x} {y})"
    on.click={if @is_choosing { planner.choose(star) }}
  >
    <circle r="32" fill="transparent"/>
    <circle class="halo" r="14" fill={star_color(star)}/>
    <circle class="halo" r="9" fill={star_color(star)}/>
    <circle r="5" fill={star_color(star)}/>
    if @is_living or session.game.survey.is_hopeful(star) { <circle class="hope" r="19"/> }
    <text y="20" dy="1em">"{star.title}{@remark}"</text>
  </g>
}

view Mail() {
  <g class="mail twin">
    for id, letter in session.game.from_twin.letters key id {
      if letter.arrived is none {
        <Wave sent={letter.sent} reader={session.game.ship.now.place}/>
      }
    }
  </g>
  <g class="mail pilot">
    for id, letter in session.game.from_pilot.letters key id {
      if letter.arrived is none { <Wave sent={letter.sent} reader={earth}/> }
    }
  </g>
}

// A letter is a ring of light, with an envelope on the side that's nearest to its reader.
view Wave(sent: Mark, reader: Point) {
  (x, y) = @lens.project(sent.place)
  (reader_x, reader_y) = @lens.project(reader)
  radius = in_years(session.game.today() - sent.day) * @lens.scale
  angle = (reader_y - y).atan2(reader_x - x)

  <circle class="wave" cx={x} cy={y} r={radius}/>
  <g transform="translate({x + radius * angle.cos()} {y + radius * angle.sin()})">
    <path class="envelope" d="M -8 -5.5 H 8 V 5.5 H -8 Z M 8 -5.5 L 0 1 L -8 -5.5"/>
  </g>
}

view ShipMark() {
  (x, y) = @lens.project(session.game.ship.now.place)
  (to_x, to_y) = @lens.project(@heading.place())
  is_docked = session.game.ship.port() is not none

  // A docked ship is drawn just off its star, so that both can be seen.
  <g
    class="ship"
    transform="translate({x} {y}) rotate({(to_y - y).atan2(to_x - x).to_degrees()}) translate({if is_docked { 24 } else { 0 }})"
  >
    if session.is_running and not is_docked { <path class="flame" d="M -8 -3 L -26 0 L -8 3 Z"/> }
    <path d="M 13 0 Q 6 -6 -4 -5 L -11 -9 L -8 0 L -11 9 L -4 5 Q 6 6 13 0 Z"/>
  </g>
}
