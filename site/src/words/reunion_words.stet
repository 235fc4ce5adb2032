// What's said at a homecoming.
import ../rules/calendar { year_of }
import ../rules/homecoming { Cause, Homecoming }
import ../rules/life { Influence }
import ../rules/twin { Verdict }
import ./cast { Cast }
import ./silence { long_silence_years }

pub fn welcome(home: Homecoming, pilot_age: Int, cast: Cast) -> Text {
  if home.life.died_on is some(day) {
    return "{cast.twin} died in {year_of(day)}, aged {home.twin_age()}, and asked to be buried where the ships come in."
  }

  words = first_words(home.years_away, home.twin_age() - pilot_age)
  "{approach(home.twin.closeness, home.years_away, cast.twin)} “{words}”"
}

fn approach(closeness: Int, years_away: Int, twin: Str) -> Text {
  if closeness >= 70 {
    return "{twin} is through the barrier before the ladder is down."
  }

  if closeness >= 30 {
    return "{twin} studies you for a moment, and then takes your hand."
  }

  handshake = "{twin} offers a handshake, and then can’t seem to let go."
  if years_away < long_silence_years { handshake } else { "After so much silence, {handshake}" }
}

table first_words(years_away: Int, years_apart: Int) -> Str {
  0..=2 | _       => "Back already? I’d only just got used to the quiet."
  _     | 0..=2   => "All that way, and you’ve aged nearly as much as I have."
  _     | 3..=12  => "I’m the older one now, and I intend to be insufferable about it."
  _     | 13..=34 => "They’ll think that you’re my child. Stand up straight."
  _     | _       => "So that’s where I left my face."
}

// Says why a partner who outlived the twin isn't at the grave.
pub fn missing_partner(home: Homecoming, cast: Cast) -> Text? {
  if not home.has_partner_died_since() { return none }
  "{cast.partner} outlived {cast.twin} and has since died."
}

// Says whether the letters changed how long the twin has lived.
pub fn life_or_death(home: Homecoming, twin: Str) -> Text? {
  if home.life.died_on.map(year_of) == home.unadvised.died_on.map(year_of) { return none }
  day = home.unadvised.died_on else return "Without your letters, {twin} would still be alive."
  "Without your letters, {twin} would have died in {year_of(day)}."
}

// `verdict` is what became of the pilot's last advice about the matter.
pub table your_part(cause: Cause?, influence: Influence, verdict: Verdict?) -> Str {
  _             | :decisive  | _                => "Your letter decided it."
  some(:advice) | _          | _                => "It followed from your earlier advice."
  some(:cards)  | _          | _                => "It followed from your cards."
  some(:both)   | _          | _                => "It followed from your earlier letters."
  _             | :agreed    | _                => "You agreed."
  _             | :overruled | _                => "You argued, and lost."
  _             | _          | some(:too_early) => "You wrote too early."
  _             | _          | some(_)          => "Your advice came too late."
  _             | _          | _                => "You never said."
}
