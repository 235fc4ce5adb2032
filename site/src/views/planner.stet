// The form that chooses a voyage, and says what it will cost each twin.
import icons { Icon }
import ../rules/calendar { age_after, year_of }
import ../rules/ship { Refusal, Speed, Voyage, oldest_at_a_star, oldest_at_home }
import ../rules/stars { Star }
import ../session
import ../words/units { distance_text, speed_text, time_span }

const speeds: List<Speed> = [500, 600, 700, 800, 900, 950, 990, 999]

var chosen = Star.proxima
var throttle = 3

// Once the ship has reached the chosen star, the form offers somewhere else.
pub live destination = if session.game.ship.port() != @chosen {
  @chosen
} else if @chosen == :sun {
  Star.proxima
} else {
  Star.sun
}

live speed = speeds[@throttle]
live voyage = session.game.ship.plan(@destination, @speed)
live refusal = session.game.ship.refusal(@voyage)

pub fn choose(star: Star) {
  if session.game.ship.port() != star { @chosen = star }
}

pub fn start_from(course: Voyage) {
  @chosen = course.to
  @throttle = speeds.partition_point(notch => notch < course.speed)
}

pub view Planner() {
  <form class="planner" on.submit={session.set_course(@destination, @speed)}>
    <label>
      "Destination"
      <select value={@destination} on.change={choose(value)}>
        for star in Star.all {
          if session.game.ship.port() == star { continue }
          <option value={star.name}>{option_text(star)}</option>
        }
      </select>
    </label>
    <label>
      <span class="row">"Speed" <span class="end speed">{speed_text(@speed)}</span></span>
      <input
        type="range"
        aria-label="Speed"
        aria-valuetext={speed_text(@speed)}
        min="0"
        max={speeds.size - 1}
        value={edit @throttle}
      />
    </label>
    <Forecast/>
    if @refusal is some(refusal) {
      <p class="alert warning" role="alert">{refusal_text(refusal)}</p>
    }
    <button class="primary" disabled={@refusal is not none}>
      <Icon name={icons.rocket}/>
      if @destination == :sun { "Fly home" } else { "Fly to {@destination.title}" }
    </button>
  </form>
}

view Forecast() {
  <dl class="forecast">
    <div class="pilot">
      <dt>"Aboard"</dt>
      <dd class="figure">{time_span(@voyage.days_aboard())}</dd>
      <dd>"You’ll be {session.game.ship.age_on_arrival(@voyage)}"</dd>
    </div>
    <div class="twin">
      <dt>"On Earth"</dt>
      <dd class="figure">{time_span(@voyage.days)}</dd>
      <dd>
        "{session.cast.twin} would be {age_after(@voyage.last_day())}, in {year_of(@voyage.last_day())}"
      </dd>
    </div>
  </dl>
}

fn option_text(star: Star) -> Text {
  hope = if session.game.survey.is_hopeful(star) { " · may have life" } else { "" }
  "{star.title} · {distance_text(session.game.ship.plan(star, @speed).length)}{hope}"
}

fn refusal_text(refusal: Refusal) -> Text {
  match refusal {
    :already_there => "You’re already there."
    :too_old if @destination == :sun =>
      "You have to be home by the age of {oldest_at_home}. Fly faster."
    :too_old => "You have to reach a star by the age of {oldest_at_a_star}."
  }
}
