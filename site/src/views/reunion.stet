// The screen that the pilot comes home to.
import ../rules/calendar { year_of }
import ../rules/homecoming { Homecoming }
import ../rules/matters { Choice, Matter }
import ../rules/ship { oldest_at_a_star }
import ../session
import ../words/card_words { cover, fate_text }
import ../words/matter_words { label, topic }
import ../words/reunion_words { life_or_death, missing_partner, welcome, your_part }
import ../words/units { time_span }
import ./chart { Chart }
import ./mailbag { Mailbag, Tally }
import ./paper { QuayLetter }
import ./reunion_scene { ReunionScene }

pub view Reunion(home: Homecoming) {
  // Focusing the heading would otherwise scroll a short window past the drawing.
  task show_scene {
    _ = await Window.next_frame()
    Window.scroll_to("top")
  }

  <main class="reunion">
    <ReunionScene home={home}/>
    <div class="account">
      <section>
        <Welcome home={home}/>
        <h3>"What {session.cast.twin} chose"</h3>
        <ul class="choices">
          for matter in Matter.all { <Decision home={home} matter={matter}/> }
        </ul>
        if not session.cards.is_empty() { <Cards/> }
      </section>
      if session.quay_letters.last() is some(news) and news.twin.day == home.life.day {
        <QuayLetter news={news}/>
      }
    </div>
    <section>
      <h2>"The letters that crossed"</h2>
      <p class="muted">
        "Each dot is two letters passing in the dark, each written before the other was read. Click a dot to read the pair, or a line to read one."
      </p>
      <div class="stage wide-only"><Chart width={1300.0} height={520.0}/></div>
      <div class="stage narrow-only"><Chart width={700.0} height={620.0}/></div>
    </section>
    <section>
      <h2>"The mailbag"</h2>
      <Tally/>
      <div class="stage"><Mailbag/></div>
    </section>
  </main>
}

view Welcome(home: Homecoming) {
  <div class="row">
    <h2 tabindex="-1" autofocus>"Home, in {year_of(session.game.today())}"</h2>
    if session.game.pilot_age() < oldest_at_a_star {
      <button class="end" on.click={session.replan(true)}>"Set out again"</button>
    }
  </div>
  <p class="welcome">{welcome(home, session.game.pilot_age(), session.cast)}</p>
  if missing_partner(home, session.cast) is some(text) { <p class="outlived">{text}</p> }
  <p class="summary muted">
    "You’ve lived {time_span(session.game.ship.days_aboard())} since the launch, and Earth has lived {time_span(session.game.today())}. "
    if session.game.survey.life_found_at() is some(star) {
      "You found life at {star.title}."
    } else {
      "The living world is still out there."
    }
  </p>
  if life_or_death(home, session.cast.twin) is some(text) { <p class="fate">{text}</p> }
}

view Cards() {
  <h3>"Your cards"</h3>
  <ul class="cards">
    for sent in session.cards {
      <li>
        <small>"Sent in {year_of(session.game.from_pilot.letters[sent.letter].sent.day)}"</small>
        <strong>{cover(sent.card, session.cast)}</strong>
        if fate_text(sent.fate, session.cast) is some(text) { <span>{text}</span> }
      </li>
    }
  </ul>
}

view Decision(home: Homecoming, matter: Matter) {
  live verdict = session.news
    .flat_map(news => news.readings)
    .last_where(reading => reading.note.advice?.matter == matter)?.verdict

  dilemma = home.life.dilemma(matter)

  if dilemma.outcome is some(outcome) {
    <li class.changed={outcome.influence == :decisive or home.was_changed(matter)}>
      <small>"{year_of(dilemma.closes)} · {topic(matter)}"</small>
      <strong>{label(Choice { matter, is_yes: outcome.is_yes })}</strong>
      <span>{your_part(home.cause_of_change(matter), outcome.influence, @verdict)}</span>
    </li>
  } else if home.life.died_on is none and dilemma.opens <= home.life.day {
    <li>
      <small>"{year_of(dilemma.closes)} · {topic(matter)}"</small>
      <strong>"Still deciding"</strong>
      <span>
        if dilemma.advice != 0 {
          "Your advice is in mind."
        } else if home.has_time_to_advise(matter) {
          "A letter could still count."
        } else {
          "It’s too late for a letter."
        }
      </span>
    </li>
  }
}
