// The chart of every letter. Earth's years run across it, and distance from Earth runs up it.
import extra/zoomable { Zoomable }
import ../rules/calendar { days_per_year, launch_age, launch_year }
import ../rules/crossings { passing_day }
import ../rules/space { Mark, Point, between, distance, earth, light_day }
import ../session

const year = F64(days_per_year)
const left = 56.0
const right = 44.0
const top = 60.0
const bottom = 44.0

// The drawing's size, and how many days and light-days it covers.
data Axes { width: F64, height: F64, days: F64, light_days: F64 }

fn Axes.x(self, day: F64) -> F64 { left + day / @days * (@width - left - right) }

fn Axes.y(self, light_days: F64) -> F64 {
  @height - bottom - light_days / @light_days * (@height - top - bottom)
}

fn light_days_out(place: Point) -> F64 { F64(distance(place, earth)) / F64(light_day) }

// A straight course between two stars is a curve here, so each leg is drawn in short pieces.
fn ship_path(track: [Mark]) -> List<(F64, F64)> {
  var points = List<(F64, F64)>()
  for leg in 1..track.size {
    (from, to) = (track[leg - 1], track[leg])
    for step in 0..=16 {
      day = F64(from.day) + F64((to.day - from.day) * step) / 16.0
      points.push((day, light_days_out(between(from.place, to.place, step, 16))))
    }
  }

  points
}

// Round numbers of years, up to this many days.
fn ticks(days: F64) -> List<Int> {
  years = (days / year).floor().to_int() else panic("an axis has a finite length")
  step = [1, 2, 5, 10, 20, 50, 100].first_where(it => years / it < 10) else 200
  List.filled_by(years / step + 1, i => i * step)
}

pub view Chart(width: F64, height: F64) {
  live path = ship_path(session.game.ship.track())
  live axes = Axes {
    width,
    height,
    days: max(F64(session.game.today()), year),
    light_days: max(@path.map(((_, out)) => out).max() else 0.0, year),
  }

  <Zoomable label="Chart of the letters">
    <svg
      class="chart"
      viewBox="0 0 {width} {height}"
      role="img"
      aria-label="Each letter's path between Earth and the ship. The mailbag lists the same letters."
    >
      <Grid axes={@axes}/>
      <polyline
        class="voyage"
        points={@path.map(((day, out)) => "{@axes.x(day)},{@axes.y(out)}").join(" ")}
      />
      <Beams axes={@axes}/>
      <Landfalls axes={@axes}/>
      <Crossings axes={@axes}/>
    </svg>
  </Zoomable>
  <Legend/>
}

view Grid(axes: Axes) {
  <text class="unit" x="16" y="24">"Light-years from Earth"</text>
  for light_years in ticks(axes.light_days) {
    y = axes.y(F64(light_years) * year)
    <line
      class="rule"
      class.home={light_years == 0}
      x1={left}
      x2={axes.width - right}
      y1={y}
      y2={y}
    />
    <text x={left - 24.0} y={y + 5.0}>"{light_years}"</text>
  }
  for years in ticks(axes.days) {
    x = axes.x(F64(years) * year)
    <line class="rule" x1={x} x2={x} y1={top} y2={axes.y(0.0) + 6.0}/>
    <text class="year" x={x} y={axes.y(0.0) + 22.0}>"{launch_year + years}"</text>
    if session.known_death is some(day) and day < years * days_per_year { continue }
    <text class="age" x={x} y={axes.y(0.0) + 39.0}>"age {launch_age + years}"</text>
  }
}

// A letter that's still traveling ends where its light has got to.
view Beams(axes: Axes) {
  today = session.game.today()

  for id, letter in session.game.from_twin.letters key id {
    (start, end) = (F64(letter.sent.day), F64(letter.arrived?.day else today))
    <Beam
      axes={axes}
      from={(start, 0.0)}
      to={(end, end - start)}
      writer="twin"
      is_traveling={letter.arrived is none}
      on.open={session.reread(from_twin: id)}
    />
  }
  for id, letter in session.game.from_pilot.letters key id {
    (start, end) = (F64(letter.sent.day), F64(letter.arrived?.day else today))
    out = light_days_out(letter.sent.place)
    flown = min(end - start, out)
    <Beam
      axes={axes}
      from={(start, out)}
      to={(start + flown, out - flown)}
      writer="pilot"
      is_traveling={letter.arrived is none}
      on.open={session.reread(from_pilot: id)}
    />
  }
}

view Beam(
  axes: Axes,
  from: (F64, F64),
  to: (F64, F64),
  writer: Literal,
  is_traveling: Bool,
  on.open,
) {
  line = "M {axes.x(from.0)} {axes.y(from.1)} L {axes.x(to.0)} {axes.y(to.1)}"

  <g class="beam {writer}" class.traveling={is_traveling} role="presentation" on.click={on.open()}>
    <path class="reach" d={line}/>
    <path class="light" d={line}/>
  </g>
}

view Landfalls(axes: Axes) {
  for visit in session.game.survey.visits key visit.day {
    (x, y) = (axes.x(F64(visit.day)), axes.y(light_days_out(visit.star.place())))
    <circle cx={x} cy={y} r="4.5" fill="#fff"/>
    <text class="landfall" x={min(x, axes.width - 60.0)} y={y - 12.0}>{visit.star.title}</text>
  }
}

view Crossings(axes: Axes) {
  radius = if session.crossings.size > 60 { 3.2 } else { 4.5 }

  for crossing in session.crossings key (crossing.from_twin, crossing.from_pilot) {
    (from_twin, from_pilot) = session.game.postmarks(crossing)
    day = passing_day(from_twin, from_pilot)
    <circle
      class="crossing"
      role="presentation"
      cx={axes.x(day)}
      cy={axes.y(day - F64(from_twin.day))}
      r={radius}
      on.click={session.reread(crossing.from_twin, crossing.from_pilot)}
    />
  }
}

view Legend() {
  <ul class="legend">
    <li>"Your ship"</li>
    <li class="twin">"Letters from home"</li>
    <li class="pilot">"Your letters"</li>
    <li class="dashed">"Still traveling"</li>
    <li class="dot">"{session.crossings.size.with_noun("crossing")}"</li>
  </ul>
}
