// The two twins' ages, side by side.
import icons { Icon }
import ../rules/calendar { age_after, launch_age, year_of }
import ../session
import ../words/units { time_span }
import ./face { Portrait }

live pilot_age = session.game.pilot_age()

// The pilot can work out the twin's age, but knows the twin's face and fate only from letters.

live pictured_age = session.news
    .last_where(news => news.twin.died_on is none)
    .map(news => age_after(news.twin.day))
  else launch_age

pub view Clocks() {
  live twin = session.cast.twin
  live today = session.game.today()

  <div class="clock pilot">
    <button class="plain rename" aria-label="Change your name" on.click={session.start_renaming()}>
      <Portrait looks={session.cast.looks} age={@pilot_age} label="You at {@pilot_age}"/>
      <span class="pencil"><Icon name={icons.pencil}/></span>
    </button>
    <p class="figure"><bdi>{session.name else "You"}</bdi>", {@pilot_age}"</p>
    <small>"{time_span(session.game.ship.days_aboard())} aboard"</small>
  </div>
  <div class="clock twin">
    <Portrait
      looks={session.cast.looks}
      age={@pictured_age}
      label="{@twin}, last pictured at {@pictured_age}"
    />
    <p class="figure">
      if session.known_death is some(day) {
        "{@twin} died at {age_after(day)}"
      } else {
        "{@twin}, {age_after(@today)}"
      }
    </p>
    <small>"{year_of(@today)} on Earth · pictured at {@pictured_age}"</small>
  </div>
}
