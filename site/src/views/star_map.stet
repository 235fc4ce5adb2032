// The map of the stars, with the ship and the letters that are on their way.
import viewport
import ../rules/calendar { in_years }
import ../rules/space { Mark, Point, earth }
import ../rules/stars { Star }
import ../session
import ./camera { Camera, height, whole_sky, width }
import ./planner
import ./spots { Label, Spot, Way, nearest_clear }
import ./starfield { Starfield }

const glide_ms = 700.0

live is_choosing =
  not session.is_running and (session.is_replanning or session.game.ship.port() is not none)

live wanted_camera = match session.game.ship.status {
  :flying(voyage) if not @is_choosing =>
    Camera.framing([earth, voyage.start.place, voyage.to.place()])
  else => whole_sky
}

var lens = whole_sky

task glide {
  restart on @wanted_camera

  from = @lens
  if from != @wanted_camera and not Window.matches_media("(prefers-reduced-motion: reduce)") {
    started = await Window.next_frame()
    loop {
      share = (await Window.next_frame() - started) / glide_ms
      if share >= 1.0 { break }
      @lens = from.toward(@wanted_camera, share * share * (3.0 - 2.0 * share))
    }
  }

  @lens = @wanted_camera
}

pub view StarMap() {
  <svg
    class="map"
    class.choosing={@is_choosing}
    viewBox="0 0 {width} {height}"
    role="img"
    aria-label="A map of the nearby stars, with your ship and the letters on their way"
  >
    <Starfield width={width} height={height}/>
    <RangeRings/>
    <Route/>
    <Mail/>
    for star in Star.all { <StarMark star={star}/> }
    <ShipMark/>
  </svg>
}

view RangeRings() {
  (x, y) = @lens.project(earth)

  for light_years in [5, 10, 20, 30] {
    <circle class="range" cx={x} cy={y} r={F64(light_years) * @lens.scale}/>
  }
  for label in @labels[Star.all.size..] key label.text { <Name class="range-name" label={label}/> }
}

// Where the ship is going, or would go if the form were sent.
live heading = match session.game.ship.status {
  :flying(voyage) if not @is_choosing => voyage.to
  else => planner.destination
}

// A phone shrinks the map, so the ship, the envelopes and the names are drawn larger there.
live is_phone = viewport.width <= 600
live zoom = if @is_phone { 1.7 } else { 1.0 }

live is_docked = session.game.ship.port() is not none

live bearing = {
  (x, y) = @lens.project(session.game.ship.now.place)
  (to_x, to_y) = @lens.project(@heading.place())
  (to_y - y).atan2(to_x - x)
}

// A docked ship is drawn just off its star, so that both can be seen.
live ship_at =
  ahead_of(@lens.project(session.game.ship.now.place), if @is_docked { 24.0 } else { 0.0 })

fn ahead_of(from: (F64, F64), length: F64) -> (F64, F64) {
  (from.0 + length * @bearing.cos(), from.1 + length * @bearing.sin())
}

// The ship and the stars stay where they are. Labels make way for them, and envelopes for all
// three.
live fixtures = [ship_spot()] + Star.all.map(star => star_spot(star))
live labels = place_labels()
live obstacles = @fixtures + @labels.map(label => label.spot)

// In flight, this has room for the flame.
fn ship_spot() -> Spot {
  (nose, tail, beam) = (13.0 * @zoom, (if @is_docked { 11.0 } else { 26.0 }) * @zoom, 18.0 * @zoom)
  (x, y) = ahead_of(@ship_at, (nose - tail) / 2.0)
  (across, down) = (@bearing.cos().abs(), @bearing.sin().abs())
  Spot {
    x,
    y,
    width: (nose + tail) * across + beam * down,
    height: (nose + tail) * down + beam * across,
  }
}

fn star_spot(star: Star) -> Spot {
  (x, y) = @lens.project(star.place())
  Spot { x, y, width: 10.0, height: 10.0 }
}

// There's one for each star, in the same order, and then those of the range rings.
fn place_labels() -> List<Label> {
  wanted = Star.all.map(star => star_label(star))
    + if @is_phone { [] } else { [10, 20, 30].map(it => range_label(it)) }
  spots.arrange(wanted, @fixtures)
}

fn star_label(star: Star) -> Label {
  remark = if session.game.survey.life_found_at() == star {
    " · life!"
  } else if session.game.survey.visit_to(star) is not none {
    " ✓"
  } else {
    ""
  }

  size = if @is_phone { 26.0 } else { 16.0 }
  drop = 20.0 + 0.65 * size

  // The routes to the nearest stars run below Earth, so its name goes above.
  Label(
    "{star.title}{remark}",
    size,
    @lens.project(star.place()),
    if star == :sun { -drop } else { drop },
  )
}

fn range_label(light_years: Int) -> Label {
  (x, y) = @lens.project(earth)
  radius = F64(light_years) * @lens.scale
  Label("{light_years} light-years", 13.0, (x - radius * 0.85, y - radius * 0.527), -4.5)
}

view Name(label: Label, ...text) {
  <text x={label.spot.x} y={label.spot.y} font-size={label.size} ...>{label.text}</text>
}

view Route() {
  live track = session.game.ship.track().map(mark => @lens.project(mark.place))

  (x1, y1) = @lens.project(session.game.ship.now.place)
  (x2, y2) = @lens.project(@heading.place())

  <polyline class="track" points={@track.map(((x, y)) => "{x},{y}").join(" ")}/>
  <line class="course" x1={x1} y1={y1} x2={x2} y2={y2}/>
}

table star_color(star: Star) -> Literal {
  :sun                                     => "#f4b860"
  :proxima or :barnard or :ross or :gliese => "#ff8a6b"
  :sirius or :altair or :fomalhaut         => "#dbe8ff"
  else                                     => "#fff0b8"
}

// Clicking a star is a shortcut for the planner's list, which also works by the keyboard.
view StarMark(star: Star) {
  live is_living = session.game.survey.life_found_at() == star

  (x, y) = @lens.project(star.place())

  <g
    class="star"
    role="presentation"
    class.chosen={star == @heading}
    class.living={@is_living}
    data-star={star.name}
    on.click={if @is_choosing { planner.choose(star) }}
  >
    <g transform="translate({x} {y})">
      <circle r="32" fill="transparent"/>
      <circle class="halo" r="14" fill={star_color(star)}/>
      <circle class="halo" r="9" fill={star_color(star)}/>
      <circle r="5" fill={star_color(star)}/>
      if @is_living or session.game.survey.is_hopeful(star) { <circle class="hope" r="19"/> }
    </g>
    <Name label={@labels[Int(star)]}/>
  </g>
}

view Mail() {
  <g class="mail twin">
    for id, letter in session.game.from_twin.letters key id {
      if letter.arrived is none {
        <Wave sent={letter.sent} reader={session.game.ship.now.place}/>
      }
    }
  </g>
  <g class="mail pilot">
    for id, letter in session.game.from_pilot.letters key id {
      if letter.arrived is none { <Wave sent={letter.sent} reader={earth}/> }
    }
  </g>
}

// A letter is a ring of light, with an envelope on the side that's nearest to its reader. The
// envelope steps sideways around whatever is in its way.
view Wave(sent: Mark, reader: Point) {
  (x, y) = @lens.project(sent.place)
  (reader_x, reader_y) = @lens.project(reader)
  radius = in_years(session.game.today() - sent.day) * @lens.scale
  angle = (reader_y - y).atan2(reader_x - x)
  (across, down) = (angle.cos(), angle.sin())
  from = Spot {
    x: x + radius * across,
    y: y + radius * down,
    width: 16.0 * @zoom,
    height: 11.0 * @zoom,
  }

  spot = nearest_clear(
    [Way { from, across: down, down: -across }, Way { from, across: -down, down: across }],
    @obstacles,
  )

  <circle class="wave" cx={x} cy={y} r={radius}/>
  <g transform="translate({spot.x} {spot.y}) scale({@zoom})">
    <path class="envelope" d="M -8 -5.5 H 8 V 5.5 H -8 Z M 8 -5.5 L 0 1 L -8 -5.5"/>
  </g>
}

view ShipMark() {
  (x, y) = @ship_at

  <g class="ship" transform="translate({x} {y}) rotate({@bearing.to_degrees()}) scale({@zoom})">
    if session.is_running and not @is_docked { <path class="flame" d="M -8 -3 L -26 0 L -8 3 Z"/> }
    <path d="M 13 0 Q 6 -6 -4 -5 L -11 -9 L -8 0 L -11 9 L -4 5 Q 6 6 13 0 Z"/>
  </g>
}
