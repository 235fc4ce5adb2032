// What `Game.pass_day` claims about a game on two days in a row.
part of game

spec fn a_day_later(today: Ship) -> Ship {
  var tomorrow = today
  tomorrow.pass_day()
  tomorrow
}

// A letter to the pilot arrives just when its light has reached the ship, and so does one to Earth.
spec fn letters_arrive_with_their_light(yesterday: Game, today: Game) -> Bool {
  home = Mark { day: today.ship.now.day, place: earth }
  arrive_with_their_light(yesterday.from_twin.letters, today.from_twin.letters, today.ship.now)
    and arrive_with_their_light(yesterday.from_pilot.letters, today.from_pilot.letters, home)
}

spec fn arrive_with_their_light<T>(before: [Letter<T>], after: [Letter<T>], reader: Mark) -> Bool {
  before.size <= after.size and every id, was in before {
    if was.arrived is none {
      (after[id].arrived is not none) == in_light_cone(was.sent, reader)
    }
  }
}

// What the pilot has been given, by post or in person, is kept as it was.
spec fn keeps_what_pilot_was_given(yesterday: Game, today: Game) -> Bool {
  yesterday.from_twin.letters.size <= today.from_twin.letters.size
    and yesterday.homecoming_news.size <= today.homecoming_news.size
    and (every id, was in yesterday.from_twin.letters {
      was.arrived is none or identical(today.from_twin.letters[id], was)
    })
    and every id, was in yesterday.homecoming_news { identical(today.homecoming_news[id], was) }
}

// Home writes on the agreed days, come what may, so the list of traveling letters gives nothing
// away. The new letter starts from Earth today, and arrives today only if the ship is there.
spec fn home_writes_as_agreed(yesterday: Game, today: Game) -> Bool {
  (before, after) = (yesterday.from_twin.letters, today.from_twin.letters)
  after.size == before.size + (if is_letter_day(today.ship.now.day) { 1 } else { 0 })
    and every id in before.size..after.size {
      after[id].sent == Mark { day: today.ship.now.day, place: earth }
        and (after[id].arrived is none or after[id].arrived == today.ship.now)
    }
}

// Each homecoming adds its news, and nothing else changes who has met the pilot, so a draft gives
// nothing away by using that. Home writes with the earlier homecomings in mind, and not one of the
// same day, even on the quay.
spec fn remembers_homecomings(yesterday: Game, today: Game) -> Bool {
  is_homecoming = today.is_home() and not yesterday.is_home()
  past = yesterday.twin.past_homecomings
  today.homecoming_news.size == yesterday.homecoming_news.size + (if is_homecoming { 1 } else { 0 })
    and (is_homecoming or today.twin.past_homecomings == past)
    and all_new_news(yesterday, today, news => news.twin.past_homecomings == past)
}

spec fn no_letter_reached_earth(yesterday: Game, today: Game) -> Bool {
  today.twin.readings.size == yesterday.twin.readings.size
}

// Nothing that the pilot has done touches the twin's life, or how the twin feels, which shows in
// the next letter's greeting. Home learns a name only from the pilot in person, and goes on writing
// to the one that it knew, even on the quay.
spec fn home_goes_on_alone(yesterday: Game, today: Game) -> Bool {
  known_name = yesterday.twin.pilots_name
  identical(today.twin.life, left_alone(yesterday.twin.life))
    and has_only_drifted(yesterday.twin, today.twin)
    and (today.is_home() or today.twin.pilots_name == known_name)
    and all_new_news(yesterday, today, news => news.twin.pilots_name == known_name)
}

// Whether this holds of all that home has told today, by post or in person.
spec fn all_new_news(yesterday: Game, today: Game, holds: fn(News) -> Bool) -> Bool {
  (every id in yesterday.from_twin.letters.size..today.from_twin.letters.size {
    holds(today.from_twin.letters[id].says())
  })
    and every id in yesterday.homecoming_news.size..today.homecoming_news.size {
      holds(today.homecoming_news[id])
    }
}
