// A whole game: the ship, the twin, and the post that's the only link between them.
import ./big_news { BigDay, BigNews, big_days, big_news_in }
import ./calendar { age_after }
import ./cards { Card, Enclosure }
import ./crossings { Crossing, are_distinct_pairs, cross, find_crossings, have_met, have_passed }
import ./life { left_alone }
import ./matters { Choice }
import ./names { Name }
import ./pact { is_letter_day, last_letter_day }
import ./post { Letter, LetterId, Post }
import ./ship { Ship, Speed, oldest_at_a_star }
import ./space { Mark, earth, in_light_cone }
import ./stars { Star }
import ./survey { Survey }
import ./twin { News, Note, Postcard, Reading, Scene, Twin, has_only_drifted, is_same_but_for_name }

pub type Game {
  pub readonly seed: Int,
  pub readonly pilots_name: Name? = none,
  pub readonly ship: Ship = Ship(),
  pub readonly survey: Survey,
  pub readonly from_twin: Post<News> = Post<News>(),
  pub readonly from_pilot: Post<Note> = Post<Note>(),
  // The twin's letters that the pilot has been handed, in the order that they came.
  pub readonly inbox: List<LetterId> = [],
  // The pilot's own copy of each letter in `from_pilot`.
  pub readonly copies: List<Note> = [],
  // What the pilot was told in person, at each homecoming.
  pub readonly homecoming_news: List<News> = [],
  // This is private, so that the page can't show what the pilot couldn't know.
  twin: Twin,
}
  claim @twin.life.day == @ship.now.day
  // Nobody has read a letter before light could have carried it to them.
  claim every reading in @twin.readings { was_in_reach(reading, @from_pilot.letters) }
  claim none_arrived_after(@from_twin.letters, @ship.now.day)
  // Every letter has been handed over just once, unless it's still traveling.
  claim every id in @inbox { id < @from_twin.letters.size }
  claim every id, letter in @from_twin.letters {
    @inbox.count(it => it == id) == deliveries(letter)
  }
  claim every id, letter in @from_pilot.letters {
    times_read(@twin.readings, id) == deliveries(letter)
  }
  // A letter is still traveling just if its light hasn't reached its reader.
  claim is_up_to_date(@from_twin.letters, @ship.now)
  claim is_up_to_date(@from_pilot.letters, Mark { day: @ship.now.day, place: earth })
  // Neither writer ever gets ahead of a letter that they've sent.
  claim are_in_the_past(@from_twin.letters, Mark { day: @ship.now.day, place: earth })
  claim are_in_the_past(@from_pilot.letters, @ship.now)
  // The twin reads just what the pilot wrote, on the day that it arrives.
  claim are_copies(@copies, @from_pilot.letters)
  claim every reading in @twin.readings { is_faithful(reading, @from_pilot.letters) }
  // Each letter from home has the news of the day that it left, and news that's told in person
  // doesn't run ahead of light either.
  claim every letter in @from_twin.letters { letter.sent == origin(letter.says()) }
  claim every news in @homecoming_news { in_light_cone(origin(news), @ship.now) }
  // No homecoming is recorded twice.
  claim are_on_separate_days(@homecoming_news)
  // Home knows when the pilot was last there.
  claim @twin.past_homecomings.last_day == @homecoming_news.last()?.twin.day
  // Whenever the pilot is home, home has the name right.
  claim if @ship.status == :docked(:sun) { @twin.pilots_name == @pilots_name }
  // The discovery of life is announced at most once.
  claim @copies.count(note => note.postcard?.scene == :discovery) <= 1
  // No news is answered twice.
  claim every news: BigNews { @copies.count(note => note.card == :answer(news)) <= 1 }

// A card that's traveling, or that came after the death, is neither in the drawer nor opened. Any
// other is in the drawer or has been opened, once, just as it was written and when it arrived.
pub proof fn every_card_is_in_one_state(game: Game, card: Enclosure) {
  spec is_delivered = game.from_pilot.letters.get(card.letter) is some(letter)
    and letter.arrived?.day == card.arrived
    and letter.says().card == card.card
    and letter.says().own_words == card.line
  spec is_unread = any reading in game.twin.readings {
    reading.letter == card.letter and reading.verdict == :unread
  }

  claim game.twin.life.cards.times_held(card) == if is_delivered and not is_unread { 1 } else { 0 }
}

// Time stands still at home, so a letter that was still traveling then would miss the reunion.
pub proof fn all_mail_is_in_at_home(game: Game) {
  require game.is_home()
  claim every id in 0..game.from_twin.letters.size { game.inbox.count(it => it == id) == 1 }
  claim every id in 0..game.from_pilot.letters.size { times_read(game.twin.readings, id) == 1 }
}

spec fn is_up_to_date<T>(letters: [Letter<T>], reader: Mark) -> Bool {
  opaque
  every letter in letters {
    (letter.arrived is not none) == in_light_cone(letter.sent, reader)
  }
}

spec fn are_in_the_past<T>(letters: [Letter<T>], writer: Mark) -> Bool {
  opaque
  every letter in letters { in_light_cone(letter.sent, writer) }
}

spec fn was_in_reach(reading: Reading, letters: [Letter<Note>]) -> Bool {
  reading.letter < letters.size
    and in_light_cone(letters[reading.letter].sent, Mark { day: reading.day, place: earth })
}

spec fn none_arrived_after(letters: [Letter<News>], day: Int) -> Bool {
  opaque
  every letter in letters {
    if letter.arrived is some(arrival) { arrival.day <= day }
  }
}

spec fn are_on_separate_days(reports: [News]) -> Bool {
  every news in reports { reports.count(it => it.twin.day == news.twin.day) == 1 }
}

spec fn are_copies(copies: [Note], letters: [Letter<Note>]) -> Bool {
  copies.size == letters.size and every id, letter in letters { letter.says() == copies[id] }
}

spec fn is_faithful(reading: Reading, letters: [Letter<Note>]) -> Bool {
  reading.letter < letters.size
    and reading.note == letters[reading.letter].says()
    and letters[reading.letter].arrived == Mark { day: reading.day, place: earth }
}

spec fn origin(news: News) -> Mark { Mark { day: news.twin.day, place: earth } }

spec fn times_read(readings: [Reading], id: Int) -> Int {
  readings.count(reading => reading.letter == id)
}

spec fn deliveries<T>(letter: Letter<T>) -> Int {
  if letter.arrived is none { 0 } else { 1 }
}

pub fn Game.new(seed: Int) -> Game { Game { seed, survey: Survey(seed), twin: Twin(seed) } }

pub fn Game.today(self) -> Int { @ship.now.day }

pub fn Game.pilot_age(self) -> Int { age_after(@ship.days_aboard()) }

pub fn Game.is_home(self) -> Bool { @ship.port() == :sun }

// The twin can be seen only in person.
pub fn Game.meet_twin(self) -> read Twin? {
  claim (result is not none) == (@ship.status == :docked(:sun))

  if @is_home() { @twin } else { none }
}

pub fn Game.set_course(edit self, to: Star, speed: Speed) {
  claim if succeeds { @ship.status == :flying((old @ship).plan(to, speed)) }
  claim identical(self, Game { ..old self, ship: @ship })

  @ship.set_course(to, speed)
}

// A name that's taken in space has to get home in a letter, or with the pilot.
pub fn Game.rename(edit self, name: Name?) {
  // Nothing changes but the name, so no letter does. Away from home, the twin is left untouched.
  claim identical(self, Game { ..old self, pilots_name: name, twin: @twin })
  claim is_same_but_for_name(@twin, old @twin)
  claim @ship.status == :docked(:sun) or identical(@twin, old @twin)

  if @is_home() { @twin.hear_name(name) }
  @pilots_name = name
}

// The transmitter sends one letter a day, and only from space.
pub fn Game.can_write(self) -> Bool { @ship.now.place != earth and not @has_written_today() }

pub fn Game.has_written_today(self) -> Bool { @from_pilot.letters.last()?.sent.day == @today() }

// The big news that the pilot has been told and hasn't answered, oldest first.
pub fn Game.unanswered(self) -> List<BigDay> {
  claim every it in result { @has_been_told(it.news) }
  claim every news: BigNews {
    if @has_been_told(news) and @can_still_answer(news) {
      any it in result { it.news == news }
    }
  }

  claim every it in result { @can_still_answer(it.news) }

  heard = @news()
  entries = heard.flat_map(news => news.entries)
  told = big_days(entries)

  // The news that was heard, and no other, is in that list.
  prove every report in heard {
    every entry in report.entries { entries.has(entry) }
  }

  prove every it in told {
    any report in heard { tells_of(report, it.news) }
  }

  prove every report in heard {
    every news: BigNews {
      if tells_of(report, news) { @has_been_told(news) }
    }
  }

  prove every report in heard {
    every news: BigNews {
      if tells_of(report, news) {
        any it in told { it.news == news }
      }
    }
  }

  told.filter(it => not @copies.any(note => note.card == :answer(it.news)))
}

pub fn Game.can_enclose(self, card: Card?) -> Bool {
  // Any sealed card will do, and an answer just if its news has been told and not yet answered.
  claim if card is some(:answer(news)) {
    result == (@has_been_told(news) and @can_still_answer(news))
  } else {
    result
  }

  some(:answer(news)) = card else return true
  @unanswered().any(it => it.news == news)
}

spec fn Game.has_been_told(self, news: BigNews) -> Bool {
  (any letter in @from_twin.letters {
    letter.arrived is not none and tells_of(letter.says(), news)
  }) or any report in @homecoming_news { tells_of(report, news) }
}

spec fn Game.can_still_answer(self, news: BigNews) -> Bool {
  every note in @copies { note.card != :answer(news) }
}

spec fn tells_of(report: News, news: BigNews) -> Bool {
  any entry in report.entries { big_news_in(entry.event) == news }
}

// A letter that's written at a star has a picture of it.
pub fn Game.draft(self, advice: Choice?, own_words: Str, card: Card? = none) -> Note {
  // The living star's shows the life. That's news just if no letter has shown it, and the pilot
  // hasn't been home since finding it.
  spec found = @survey.visits.first_where(visit => visit.finding == :life)
  claim result.postcard?.star == @ship.port()
  claim if result.postcard is some(picture) {
    if found is some(visit) and visit.star == picture.star {
      was_shown = any note in @copies { note.postcard is some(it) and it.scene != :lifeless }
      was_told = @homecoming_news.last() is some(latest) and latest.twin.day >= visit.day
      picture.scene == if was_shown or was_told { Scene.known_life } else { Scene.discovery }
    } else {
      picture.scene == :lifeless
    }
  }

  postcard = @ship.port().map(star => Postcard { star, scene: @scene_at(star) })
  has_met_child = @twin.past_homecomings.has_met_child
  Note { advice, postcard, own_words, card, signed: @pilots_name, has_met_child }
}

fn Game.scene_at(self, star: Star) -> Scene {
  found = @survey.discovery() else return :lifeless
  if found.star != star { return :lifeless }
  is_known = @twin.past_homecomings.has_been_home_since(found.day)
    or @copies.any(note => note.postcard?.scene is some(:discovery | :known_life))
  if is_known { :known_life } else { :discovery }
}

pub data CannotWrite {}

pub fn Game.write(edit self, advice: Choice?, own_words: Str, card: Card? = none) {
  // Writing does nothing to the twin or the letters from home, and this one starts from where the
  // ship is.
  claim identical(@twin, old @twin)
  claim identical(@from_twin, old @from_twin) and identical(@homecoming_news, old @homecoming_news)
  claim if succeeds { @from_pilot.letters.last()?.sent == @ship.now }

  // The letter says what the pilot chose, and is refused only on Earth, as the day's second, or for
  // its card.
  claim succeeds
    == (old @ship.now.place != earth
      and (old @from_pilot.letters).last()?.sent.day != old @ship.now.day
      and (old self).can_enclose(card))
  claim if fails {
    identical(self, old self)
  } else {
    @copies.last() is some(sent)
      and @copies == old @copies + [sent]
      and sent.advice == advice
      and sent.own_words == own_words
      and sent.card == card
      and sent.signed == @pilots_name
      and sent.postcard == (old self).draft(advice, own_words, card).postcard
  }

  if not @can_write() or not @can_enclose(card) { fail CannotWrite {} }
  note = @draft(advice, own_words, card)
  @copies.push(note)
  @from_pilot.send(@ship.now, note)
}

pub fn Game.pass_day(edit self) {
  claim identical(@ship, a_day_later(old @ship))

  // On a day when no letter reaches Earth, nothing that the pilot has done touches the twin's life.
  claim if @twin.readings.size == old @twin.readings.size {
    identical(@twin.life, left_alone(old @twin.life))
  }

  // Nor does it touch how the twin feels, which shows in the next letter's greeting.
  claim if @twin.readings.size == old @twin.readings.size { has_only_drifted(old @twin, @twin) }

  // Home learns a name only from a letter that arrives, or from the pilot in person.
  claim if @twin.readings.size == old @twin.readings.size and not @is_home() {
    @twin.pilots_name == old @twin.pilots_name
  }

  // So until a letter does, home goes on writing to the name that it knew, even on the quay.
  claim if @twin.readings.size == old @twin.readings.size {
    (every id in old @from_twin.letters.size..@from_twin.letters.size {
      @from_twin.letters[id].says().twin.pilots_name == old @twin.pilots_name
    })
      and every id in old @homecoming_news.size..@homecoming_news.size {
        @homecoming_news[id].twin.pilots_name == old @twin.pilots_name
      }
  }

  // Only a homecoming changes who has met the pilot, so a draft gives nothing away by using that.
  claim if @homecoming_news.size == old @homecoming_news.size {
    @twin.past_homecomings == old @twin.past_homecomings
  }

  // Home writes with the earlier homecomings in mind, and not one of the same day, even on the
  // quay.
  claim every id in old @from_twin.letters.size..@from_twin.letters.size {
    @from_twin.letters[id].says().twin.past_homecomings == old @twin.past_homecomings
  }

  claim every id in old @homecoming_news.size..@homecoming_news.size {
    @homecoming_news[id].twin.past_homecomings == old @twin.past_homecomings
  }

  // Home writes on the agreed days, come what may, so the list of traveling letters gives nothing
  // away.
  claim @from_twin.letters.size
    == old @from_twin.letters.size + if is_letter_day(@ship.now.day) { 1 } else { 0 }

  // A letter to the pilot arrives just when its light has reached the ship, and so does one to
  // Earth.
  claim every id, was in old @from_twin.letters {
    if was.arrived is none {
      (@from_twin.letters[id].arrived is not none) == in_light_cone(was.sent, @ship.now)
    }
  }

  claim every id, was in old @from_pilot.letters {
    if was.arrived is none {
      (@from_pilot.letters[id].arrived is not none)
        == in_light_cone(was.sent, Mark { day: @ship.now.day, place: earth })
    }
  }

  // The twin's new letter starts from Earth today, and arrives today only if the ship is there.
  claim every id in old @from_twin.letters.size..@from_twin.letters.size {
    letter = @from_twin.letters[id]
    letter.sent == Mark { day: @ship.now.day, place: earth }
      and (letter.arrived is none or letter.arrived == @ship.now)
  }

  // A letter that the pilot has been given is kept as it was, and each homecoming adds its news.
  claim every id, was in old @from_twin.letters {
    was.arrived is none or identical(@from_twin.letters[id], was)
  }

  claim every id, was in old @homecoming_news { identical(@homecoming_news[id], was) }
  claim @homecoming_news.size
    == old @homecoming_news.size + if @is_home() and not (old self).is_home() { 1 } else { 0 }

  was_away = not @is_home()
  @ship.pass_day()
  if @ship.port() is some(star) { @survey.visit(star, @ship.now.day) }

  home = Mark { day: @ship.now.day, place: earth }
  spec home_yesterday = Mark { day: old @ship.now.day, place: earth }
  proof light_stays_ahead(@from_twin.letters, old @ship.now, @ship.now)
  proof light_stays_ahead(@from_twin.letters, home_yesterday, home)
  proof light_stays_ahead(@from_pilot.letters, old @ship.now, @ship.now)
  proof light_stays_ahead(@from_pilot.letters, home_yesterday, home)
  prove every news in @homecoming_news { in_light_cone(origin(news), @ship.now) } by {
    space.no_shortcut(origin(news), old @ship.now, @ship.now)
  }

  @twin.pass_day()
  deliver_to_twin(edit @from_pilot, edit @twin, home)

  // Settling this before the twin writes keeps the proof quick.
  prove every reading in @twin.readings { was_in_reach(reading, @from_pilot.letters) }

  if is_letter_day(home.day) { @from_twin.send(home, @twin.tell_news()) }
  deliver_to_pilot(edit @from_twin, edit @inbox, @ship.now)
  if @ship.port() == :sun {
    // The letter on the quay was written before the pilot could say anything.
    if was_away {
      @homecoming_news.push(@twin.tell_news())
      @twin.welcome_home()
    }

    @twin.hear_name(@pilots_name)
  }

  // Settling this by itself keeps the proof quick.
  prove if @ship.status == :docked(:sun) { @twin.pilots_name == @pilots_name }
}

// Someone who's no faster than light can't get back ahead of a letter that has passed them.
proof fn light_stays_ahead<T>(letters: [Letter<T>], before: Mark, after: Mark) {
  require in_light_cone(before, after)
  claim every letter in letters {
    if in_light_cone(letter.sent, before) { in_light_cone(letter.sent, after) }
  } by {
    space.no_shortcut(letter.sent, before, after)
  }
}

spec fn a_day_later(today: Ship) -> Ship {
  var tomorrow = today
  tomorrow.pass_day()
  tomorrow
}

fn deliver_to_twin(edit post: Post<Note>, edit twin: Twin, home: Mark) {
  spec before = twin.readings
  delivered = post.deliver(home)
  for at, id in delivered {
    invariant twin.life.day == old twin.life.day and twin.readings.size == before.size + at
    invariant at > 0 or identical(twin.life, old twin.life)
    invariant at > 0 or twin.pilots_name == old twin.pilots_name
    invariant every reading in twin.readings {
      before.has(reading) or (reading.day == twin.life.day and delivered.has(reading.letter))
    }

    invariant every other in 0..post.letters.size {
      times_read(twin.readings, other)
        == times_read(before, other) + if delivered[..at].has(other) { 1 } else { 0 }
    }

    twin.receive(id, post.letters[id].open() else panic("a delivered letter can be opened"))
  }
}

fn deliver_to_pilot(edit post: Post<News>, edit inbox: List<LetterId>, ship: Mark) {
  delivered = post.deliver(ship)
  for at, id in delivered {
    invariant every other in inbox { (old inbox).has(other) or other < post.letters.size }
    invariant every other in 0..post.letters.size {
      inbox.count(it => it == other)
        == (old inbox).count(it => it == other) + if delivered[..at].has(other) { 1 } else { 0 }
    }

    inbox.push(id)
  }
}

// What the pilot has been told, oldest first.
pub fn Game.news(self) -> List<News> {
  // The pilot has no news of any day whose light hasn't reached the ship.
  claim every news in result { in_light_cone(origin(news), @ship.now) }

  // Nothing that has reached the pilot is left out.
  claim every letter in @from_twin.letters { letter.arrived is none or result.has(letter.says()) }
  claim every news in @homecoming_news { result.has(news) }

  // Nothing else is in it.
  claim every news in result { @has_been_handed(news) }

  // Nothing is listed twice, and the last of it is the latest.
  claim result.size
    == @from_twin.letters.count(letter => letter.arrived is not none) + @homecoming_news.size
  claim every i in 1..result.size { result[i - 1].twin.day <= result[i].twin.day }

  by_post = @from_twin.letters.filter_map(letter => copy letter.open())
  (by_post + @homecoming_news).sorted_by(news => news.twin.day)
}

spec fn Game.has_been_handed(self, news: News) -> Bool {
  @homecoming_news.has(news)
    or any letter in @from_twin.letters { letter.arrived is not none and letter.says() == news }
}

// A homecoming brings a letter by hand if anything has happened since the last one was posted.
pub fn Game.quay_letters(self) -> List<News> {
  // Each homecoming that had news has just one letter, with that news, and there are no others.
  claim every news in result { @homecoming_news.has(news) }
  claim every news in @homecoming_news {
    result.count(it => it.twin.day == news.twin.day)
      == if news.entries.size + news.readings.size > 0 { 1 } else { 0 }
  }

  @homecoming_news.filter(news => not news.is_empty())
}

// Time passes in flight, and at a star for as long as the pilot can afford to wait for mail.
pub fn Game.can_pass_time(self) -> Bool {
  @ship.port() is none or (not @is_home() and @expects_mail() and @pilot_age() < oldest_at_a_star)
}

fn Game.expects_mail(self) -> Bool {
  @today() < last_letter_day or @from_twin.traveling_count() > 0
}

// The pairs of letters that have passed each other by today.
pub fn Game.crossings(self) -> List<Crossing> {
  claim are_distinct_pairs(result, @from_twin.letters.size, @from_pilot.letters.size)
  claim every i, a in @from_twin.letters {
    every j, b in @from_pilot.letters {
      result.has(Crossing { from_twin: i, from_pilot: j })
        == (cross(a, b) and have_passed(a.sent, b.sent, @ship.now.day))
    }
  }

  // No crossing is held back once either letter has arrived, so the chart at home has them all.
  claim every i, a in @from_twin.letters {
    every j, b in @from_pilot.letters {
      if cross(a, b) and (@is_home() or a.arrived is not none or b.arrived is not none) {
        result.has(Crossing { from_twin: i, from_pilot: j })
      }
    }
  } by {
    crossings.passed_if_both_reached(a.sent, b.sent, @ship.now)
    crossings.passed_if_both_reached(a.sent, b.sent, Mark { day: @ship.now.day, place: earth })
  }

  find_crossings(@from_twin.letters, @from_pilot.letters).filter(crossing => {
    (from_twin, from_pilot) = @postmarks(crossing)
    have_met(from_twin, from_pilot, @today())
  })
}

pub fn Game.postmarks(self, crossing: Crossing) -> (Mark, Mark) {
  (@from_twin.letters[crossing.from_twin].sent, @from_pilot.letters[crossing.from_pilot].sent)
}
