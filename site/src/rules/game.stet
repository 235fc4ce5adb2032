// A whole game: the ship, the twin, and the post that's the only link between them.
//
// This file has the game's state, what's always true of it, and the passing of a day. Each of its
// other jobs is a part, in game/.
import ./big_news { BigDay, BigNews, big_days, big_news_in }
import ./calendar { age_after }
import ./cards { Card, Enclosure }
import ./crossings { Crossing, are_distinct_pairs, cross, find_crossings, have_met, have_passed }
import ./life { left_alone }
import ./matters { Choice }
import ./names { Name }
import ./pact { is_letter_day, last_letter_day }
import ./post { Letter, LetterId, Post }
import ./ship { Ship, Speed, oldest_at_a_star }
import ./space { Mark, earth, in_light_cone }
import ./stars { Star }
import ./survey { Survey }
import ./twin { News, Note, Postcard, Reading, Scene, Twin, has_only_drifted, is_same_but_for_name }

part game/day_rules, game/delivery, game/news, game/crossed_letters
part game/writing, game/postcards, game/enclosures

pub type Game {
  pub readonly seed: Int,
  pub readonly pilots_name: Name? = none,
  pub readonly ship: Ship = Ship(),
  pub readonly survey: Survey,
  pub readonly from_twin: Post<News> = Post<News>(),
  pub readonly from_pilot: Post<Note> = Post<Note>(),
  // The twin's letters that the pilot has been handed, in the order that they came.
  pub readonly inbox: List<LetterId> = [],
  // The pilot's own copy of each letter in `from_pilot`.
  pub readonly copies: List<Note> = [],
  // What the pilot was told in person, at each homecoming.
  pub readonly homecoming_news: List<News> = [],
  // This is private, so that the page can't show what the pilot couldn't know.
  twin: Twin,
}
  claim @twin.life.day == @ship.now.day
  // Nobody has read a letter before light could have carried it to them.
  claim every reading in @twin.readings { was_in_reach(reading, @from_pilot.letters) }
  claim none_arrived_after(@from_twin.letters, @ship.now.day)
  // Every letter has been handed over just once, unless it's still traveling.
  claim every id in @inbox { id < @from_twin.letters.size }
  claim every id, letter in @from_twin.letters {
    @inbox.count(it => it == id) == deliveries(letter)
  }
  claim every id, letter in @from_pilot.letters {
    times_read(@twin.readings, id) == deliveries(letter)
  }
  // A letter is still traveling just if its light hasn't reached its reader.
  claim is_up_to_date(@from_twin.letters, @ship.now)
  claim is_up_to_date(@from_pilot.letters, Mark { day: @ship.now.day, place: earth })
  // Neither writer ever gets ahead of a letter that they've sent.
  claim are_in_the_past(@from_twin.letters, Mark { day: @ship.now.day, place: earth })
  claim are_in_the_past(@from_pilot.letters, @ship.now)
  // The twin reads just what the pilot wrote, on the day that it arrives.
  claim are_copies(@copies, @from_pilot.letters)
  claim every reading in @twin.readings { is_faithful(reading, @from_pilot.letters) }
  // Each letter from home has the news of the day that it left, and news that's told in person
  // doesn't run ahead of light either.
  claim every letter in @from_twin.letters { letter.sent == origin(letter.says()) }
  claim every news in @homecoming_news { in_light_cone(origin(news), @ship.now) }
  // No homecoming is recorded twice.
  claim are_on_separate_days(@homecoming_news)
  // Home knows when the pilot was last there.
  claim @twin.past_homecomings.last_day == @homecoming_news.last()?.twin.day
  // Whenever the pilot is home, home has the name right.
  claim if @ship.status == :docked(:sun) { @twin.pilots_name == @pilots_name }
  // The discovery of life is announced at most once.
  claim @copies.count(note => note.postcard?.scene == :discovery) <= 1
  // No news is answered twice.
  claim every news: BigNews { @copies.count(note => note.card == :answer(news)) <= 1 }

pub fn Game.new(seed: Int) -> Game { Game { seed, survey: Survey(seed), twin: Twin(seed) } }

pub fn Game.today(self) -> Int { @ship.now.day }

pub fn Game.pilot_age(self) -> Int { age_after(@ship.days_aboard()) }

pub fn Game.is_home(self) -> Bool { @ship.port() == :sun }

// The twin can be seen only in person.
pub fn Game.meet_twin(self) -> read Twin? {
  claim (result is not none) == (@ship.status == :docked(:sun))

  if @is_home() { @twin } else { none }
}

pub fn Game.set_course(edit self, to: Star, speed: Speed) {
  claim if succeeds { @ship.status == :flying((old @ship).plan(to, speed)) }
  claim identical(self, Game { ..old self, ship: @ship })

  @ship.set_course(to, speed)
}

// A name that's taken in space has to get home in a letter, or with the pilot.
pub fn Game.rename(edit self, name: Name?) {
  // Nothing changes but the name, so no letter does. Away from home, the twin is left untouched.
  claim identical(self, Game { ..old self, pilots_name: name, twin: @twin })
  claim is_same_but_for_name(@twin, old @twin)
  claim @ship.status == :docked(:sun) or identical(@twin, old @twin)

  if @is_home() { @twin.hear_name(name) }
  @pilots_name = name
}

// Time passes in flight, and at a star for as long as the pilot can afford to wait for mail.
pub fn Game.can_pass_time(self) -> Bool {
  @ship.port() is none or (not @is_home() and @expects_mail() and @pilot_age() < oldest_at_a_star)
}

fn Game.expects_mail(self) -> Bool {
  @today() < last_letter_day or @from_twin.traveling_count() > 0
}

// The ship moves, the twin lives a day and reads the mail, home writes, and the pilot's mail comes.
pub fn Game.pass_day(edit self) {
  // These are spelled out in game/day_rules.stet.
  claim identical(@ship, a_day_later(old @ship))
  claim letters_arrive_with_their_light(old self, self)
  claim keeps_what_pilot_was_given(old self, self)
  claim home_writes_as_agreed(old self, self)
  claim remembers_homecomings(old self, self)
  claim if no_letter_reached_earth(old self, self) { home_goes_on_alone(old self, self) }

  was_away = not @is_home()
  @ship.pass_day()
  if @ship.port() is some(star) { @survey.visit(star, @ship.now.day) }

  home = Mark { day: @ship.now.day, place: earth }
  spec home_yesterday = Mark { day: old @ship.now.day, place: earth }
  proof light_stays_ahead(@from_twin.letters, old @ship.now, @ship.now)
  proof light_stays_ahead(@from_twin.letters, home_yesterday, home)
  proof light_stays_ahead(@from_pilot.letters, old @ship.now, @ship.now)
  proof light_stays_ahead(@from_pilot.letters, home_yesterday, home)
  prove every news in @homecoming_news { in_light_cone(origin(news), @ship.now) } by {
    space.no_shortcut(origin(news), old @ship.now, @ship.now)
  }

  @twin.pass_day()
  deliver_to_twin(edit @from_pilot, edit @twin, home)

  // This step and the three below settle one thing at a time, which keeps the proof quick.
  prove every reading in @twin.readings { was_in_reach(reading, @from_pilot.letters) }

  if is_letter_day(home.day) { @from_twin.send(home, @twin.tell_news()) }
  deliver_to_pilot(edit @from_twin, edit @inbox, @ship.now)
  prove none_arrived_after(@from_twin.letters, @ship.now.day)

  if @ship.port() == :sun {
    // The letter on the quay was written before the pilot could say anything.
    if was_away {
      prove every news in @homecoming_news { news.twin.day < home.day }
      @homecoming_news.push(@twin.tell_news())
      @twin.welcome_home()
    }

    @twin.hear_name(@pilots_name)
  }

  prove if @ship.status == :docked(:sun) { @twin.pilots_name == @pilots_name }
}
