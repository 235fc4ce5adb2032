// The chart of every letter. Earth's years run across it, and distance from Earth runs up it.
import extra/zoomable { Zoom, Zoomable }
import ../rules/calendar { days_per_year, launch_age, launch_year }
import ../rules/crossings { passing_day }
import ../rules/space { Mark, Point, between, distance, earth, light_day }
import ../session
import ./aim { Beam, Dot, Position, Target, target_at }

const year = F64(days_per_year)
const left = 56.0
const right = 44.0
const top = 60.0
const bottom = 44.0

// The drawing's size, and how many days and light-days it covers.
data Axes { width: F64, height: F64, days: F64, light_days: F64 }

fn Axes.x(self, day: F64) -> F64 { left + day / @days * (@width - left - right) }

fn Axes.y(self, light_days: F64) -> F64 {
  @height - bottom - light_days / @light_days * (@height - top - bottom)
}

fn Axes.position(self, day: F64, light_days: F64) -> Position {
  Position { x: @x(day), y: @y(light_days) }
}

fn light_days_out(place: Point) -> F64 { F64(distance(place, earth)) / F64(light_day) }

// A straight course between two stars is a curve here, so each leg is drawn in short pieces.
fn ship_path(track: [Mark]) -> List<(F64, F64)> {
  var points = List<(F64, F64)>()
  for leg in 1..track.size {
    (from, to) = (track[leg - 1], track[leg])
    for step in 0..=16 {
      day = F64(from.day) + F64((to.day - from.day) * step) / 16.0
      points.push((day, light_days_out(between(from.place, to.place, step, 16))))
    }
  }

  points
}

// Round numbers of years, up to this many days.
fn ticks(days: F64) -> List<Int> {
  years = (days / year).floor().to_int() else panic("an axis has a finite length")
  step = [1, 2, 5, 10, 20, 50, 100].first_where(it => years / it < 10) else 200
  List.filled_by(years / step + 1, i => i * step)
}

// A letter that's still traveling ends where its light has got to.
fn beams_on(axes: Axes) -> List<Beam> {
  today = session.game.today()
  var beams = List<Beam>()
  for id, letter in session.game.from_twin.letters {
    (start, end) = (F64(letter.sent.day), F64(letter.arrived?.day else today))
    beams.push(Beam {
      letter: :from_twin(id),
      from: axes.position(start, 0.0),
      to: axes.position(end, end - start),
      is_traveling: letter.arrived is none,
    })
  }

  for id, letter in session.game.from_pilot.letters {
    (start, end) = (F64(letter.sent.day), F64(letter.arrived?.day else today))
    out = light_days_out(letter.sent.place)
    flown = min(end - start, out)
    beams.push(Beam {
      letter: :from_pilot(id),
      from: axes.position(start, out),
      to: axes.position(start + flown, out - flown),
      is_traveling: letter.arrived is none,
    })
  }

  beams
}

fn dots_on(axes: Axes) -> List<Dot> {
  radius = if session.crossings.size > 60 { 3.2 } else { 4.5 }
  session.crossings.map(crossing => {
    (from_twin, from_pilot) = session.game.postmarks(crossing)
    day = passing_day(from_twin, from_pilot)
    Dot { crossing, middle: axes.position(day, day - F64(from_twin.day)), radius }
  })
}

// Where the pointer was last seen, and how the chart was zoomed then.
data Pointer { event: PointerEvent, zoom: Zoom }

// A zoom by the keys moves the drawing, while the pointer stays where it was.
fn Pointer.position(self, width: F64, zoom: Zoom) -> Position {
  shrink = @zoom.scale / zoom.scale
  x = zoom.x * @event.width + (@event.x - @zoom.x * @event.width) * shrink
  y = zoom.y * @event.height + (@event.y - @zoom.y * @event.height) * shrink
  Position { x: x * width / @event.width, y: y * width / @event.width }
}

fn open(target: Target) {
  match target {
    :dot(dot) => session.reread(:pair(dot.crossing))
    :beam(beam) => session.reread(:letter(beam.letter))
  }
}

pub view Chart(width: F64, height: F64) {
  var zoom = Zoom()
  var pointer: Pointer? = none

  // A click opens this, since its own position may be rounded, and dots can be a pixel apart.
  var pressed: Target? = none

  live path = ship_path(session.game.ship.track())
  live axes = Axes {
    width,
    height,
    days: max(F64(session.game.today()), year),
    light_days: max(@path.map(((_, out)) => out).max() else 0.0, year),
  }

  live beams = beams_on(@axes)
  live dots = dots_on(@axes)
  live target = if @pointer is some(seen) {
    target_at(seen.position(width, @zoom), @dots, @beams)
  } else {
    none
  }

  <Zoomable label="Chart of the letters" zoom={edit @zoom}>
    <svg
      class="chart"
      class.aimed={@target is not none}
      viewBox="0 0 {width} {height}"
      role="img"
      aria-label="Each letter's path between Earth and the ship. The mailbag lists the same letters."
      on.pointermove={@pointer = Pointer { event, zoom: @zoom }}
      on.pointerleave={@pointer = none}
      on.pointerdown={
        @pointer = Pointer { event, zoom: @zoom }
        @pressed = @target
      }
    >
      <g role="presentation" on.click={if @pressed is some(chosen) { open(chosen) }}>
        // This catches the clicks that land beside a dot or a line.
        <rect width={width} height={height} fill="transparent"/>
        <Grid axes={@axes}/>
        <polyline
          class="voyage"
          points={@path.map(((day, out)) => "{@axes.x(day)},{@axes.y(out)}").join(" ")}
        />
        for beam in @beams { <Light beam={beam} is_lit={@target == :beam(beam)}/> }
        <Landfalls axes={@axes}/>
        for dot in @dots {
          <circle class="crossing" cx={dot.middle.x} cy={dot.middle.y} r={dot.radius}/>
        }

        // This is drawn last, so that no neighbor covers it.
        if @target is some(:dot(dot)) {
          <circle class="lit" cx={dot.middle.x} cy={dot.middle.y} r={dot.radius}/>
        }
      </g>
    </svg>
  </Zoomable>
  <Legend/>
}

view Grid(axes: Axes) {
  <text class="unit" x="16" y="24">"Light-years from Earth"</text>
  for light_years in ticks(axes.light_days) {
    y = axes.y(F64(light_years) * year)
    <line
      class="rule"
      class.home={light_years == 0}
      x1={left}
      x2={axes.width - right}
      y1={y}
      y2={y}
    />
    <text x={left - 24.0} y={y + 5.0}>"{light_years}"</text>
  }
  for years in ticks(axes.days) {
    x = axes.x(F64(years) * year)
    <line class="rule" x1={x} x2={x} y1={top} y2={axes.y(0.0) + 6.0}/>
    <text class="year" x={x} y={axes.y(0.0) + 22.0}>"{launch_year + years}"</text>
    if session.known_death is some(day) and day < years * days_per_year { continue }
    <text class="age" x={x} y={axes.y(0.0) + 39.0}>"age {launch_age + years}"</text>
  }
}

view Light(beam: Beam, is_lit: Bool) {
  <g
    class="beam {if beam.letter is :from_twin(_) { "twin" } else { "pilot" }}"
    class.traveling={beam.is_traveling}
    class.lit={is_lit}
  >
    <path class="light" d="M {beam.from.x} {beam.from.y} L {beam.to.x} {beam.to.y}"/>
  </g>
}

view Landfalls(axes: Axes) {
  for visit in session.game.survey.visits key visit.day {
    (x, y) = (axes.x(F64(visit.day)), axes.y(light_days_out(visit.star.place())))
    <circle cx={x} cy={y} r="4.5" fill="#fff"/>
    <text class="landfall" x={min(x, axes.width - 60.0)} y={y - 12.0}>{visit.star.title}</text>
  }
}

view Legend() {
  <ul class="legend">
    <li>"Your ship"</li>
    <li class="twin">"Letters from home"</li>
    <li class="pilot">"Your letters"</li>
    <li class="dashed">"Still traveling"</li>
    <li class="dot">"{session.crossings.size.with_noun("crossing")}"</li>
  </ul>
}
