// The panel beside the map, which has whatever the pilot can do now.
import icons { Icon }
import ../rules/calendar { year_of }
import ../rules/post { LetterId }
import ../rules/ship { Voyage }
import ../rules/stars { Star }
import ../session
import ../words/star_words { finding_text, sight }
import ../words/units { speed_text }
import ./composer { WriteButton }
import ./naming { LaunchDayName }
import ./paper { TwinsLetter }
import ./planner { Planner }

pub view Desk() {
  <section id="desk" class="desk" aria-label="Your desk" tabindex="-1">
    if session.unread_letter is some(id) {
      <NewLetter key={id} id={id}/>
    } else {
      match session.game.ship.status {
        :flying(voyage) => <InFlight voyage={voyage}/>
        :docked(:sun) => <OnEarth/>
        :docked(star) => <AtStar star={star}/>
      }
    }
  </section>
}

// The buttons are above the letter, so that they're in the same place however long it is.
view NewLetter(id: LetterId) {
  <div class="row">
    <h2>"A letter"</h2>
    <span class="end"><WriteButton>"Write back"</WriteButton></span>
    <button class="primary" autofocus on.click={session.put_letter_away()}>"Put it away"</button>
  </div>
  <TwinsLetter id={id}/>
}

view OnEarth() {
  live twin = session.cast.twin

  if session.game.today() == 0 {
    <h2>"One of you has to stay"</h2>
    <p>
      "You and {@twin} turn 25 today. You’re leaving to look for life, which is at one of the four stars ringed in green. Visiting any other star rules one of them out."
    </p>
    <p>
      "The faster you fly, the less you’ll age. {@twin} will live every one of the years, and has promised to write."
    </p>
    <LaunchDayName/>
  } else {
    <div class="row">
      <h2>"Leaving again"</h2>
      <button class="end" autofocus on.click={session.replan(false)}>"Stay home"</button>
    </div>
    <p>{sight(:sun)}</p>
  }
  <Planner/>
}

view AtStar(star: Star) {
  <h2>"At {star.title}"</h2>
  <p>{sight(star)}</p>
  if session.game.survey.visit_to(star) is some(visit) {
    <p class="finding" class.life={visit.finding == :life}>{finding_text(visit.finding)}</p>
  }
  if session.is_running {
    <RunningButtons/>
  } else {
    <div class="row">
      <WriteButton>"Write home"</WriteButton>
      <button disabled={not session.game.can_pass_time()} on.click={session.run()}>
        <Icon name={icons.hourglass}/>"Wait for a letter"
      </button>
    </div>
    <Planner/>
  }
}

view InFlight(voyage: Voyage) {
  fn change_course() {
    planner.start_from(voyage)
    session.replan(true)
  }

  <h2>
    if voyage.to == :sun { "Bound for home" } else { "Bound for {voyage.to.title}" }
  </h2>
  <progress
    aria-label="Voyage"
    max={voyage.days}
    value={session.game.today() - voyage.start.day}
  ></progress>
  <p>"At {speed_text(voyage.speed)}, you’ll arrive in {year_of(voyage.last_day())}."</p>
  if session.is_running {
    <RunningButtons/>
  } else if session.is_replanning {
    <Planner/>
    <button on.click={session.replan(false)}>"Keep this course"</button>
  } else {
    <div class="row">
      <button class="primary" autofocus on.click={session.run()}>
        <Icon name={icons.play}/>"Fly on"
      </button>
      <WriteButton>"Write home"</WriteButton>
      <button on.click={change_course()}>"Change course"</button>
    </div>
  }
}

view RunningButtons() {
  <div class="row">
    <button autofocus on.click={session.pause()}><Icon name={icons.pause}/>"Pause"</button>
    <WriteButton>"Write home"</WriteButton>
    <button on.click={session.skip_ahead()}><Icon name={icons.skip_forward}/>"Skip ahead"</button>
  </div>
}
