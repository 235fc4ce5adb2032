// What the letters and the reunions remember of earlier homecomings.
import random
import test_tabs { BrowserTab, css }
import ./helpers/logbooks { card_on, round_trips }
import ./helpers/page { open_caught_up, open_saved }
import ./rules/calendar { year_of }
import ./rules/cards { Card }
import ./rules/game { Game }
import ./rules/homecoming { Homecoming }
import ./rules/life { Event }
import ./rules/logbook { Logbook, Order }
import ./rules/matters { Choice, Matter, yes }
import ./rules/past_homecomings { PastHomecomings }
import ./rules/relatives { Relation }
import ./rules/stars { Star }
import ./rules/twin { News, Snapshot }
import ./words/cast { Cast }
import ./words/letters { Delivery, Prose, pilots_letter, twins_letter }
import ./words/reunion_words { welcome }

// Puts that year's letter from home back on the desk, and reads it.
fn letter_of(year: Int, logbook: Logbook) -> Text {
  replay = logbook.replay()
  expect replay.logbook == logbook
  letters_read = replay.game.inbox.find_where(
    id => year_of(replay.game.from_twin.letters[id].sent.day) == year
  ) else panic("that letter has come")
  tab = open_saved(Logbook { ..logbook, letters_read })
  text = tab.texts(css(".desk .paper :is(.greeting, .paragraph)")).join(" ")
  tab.close()
  text
}

fn welcome_in(logbook: Logbook) -> Text { open_caught_up(logbook).texts(css(".welcome"))[0] }

// The homecomings are in 2214 and 2225.
const barnard_then_proxima = round_trips(1, [(:barnard, 800), (:proxima, 800)])

// The only homecoming is in 2229.
const tau_ceti = round_trips(1, [(:tau_ceti, 800)])

test "a silence is counted from the last homecoming" with test_tabs {
  set_time_limit(120s)
  expect not letter_of(2218, barnard_then_proxima).contains("heard")
  expect letter_of(2220, barnard_then_proxima).starts_with("To the pilot,")
  expect letter_of(2224, barnard_then_proxima)
    .ends_with("I’ve heard nothing from you for 9 years. I know that it’s only physics.")
  expect welcome_in(barnard_then_proxima).starts_with("After so much silence")
}

test "with no homecoming, a silence is counted from the launch" with test_tabs {
  set_time_limit(120s)
  expect letter_of(2218, tau_ceti).contains("I’ve heard nothing from you for 18 years.")
  expect welcome_in(tau_ceti).starts_with("After so much silence")
}

test "after a short trip, a distant twin is reserved, and doesn't speak of silence" with test_tabs {
  set_time_limit(120s)
  left = tau_ceti.day
  orders: List<Order> = [
    Order { day: left, deed: :set_course(:proxima, 800) },
    Order { day: left + 100, deed: :set_course(:sun, 800) },
  ]
  logbook = Logbook { seed: 1, orders: tau_ceti.orders + orders, day: left + 365 }.replay().logbook
  expect welcome_in(logbook)
    == "Wren offers a handshake, and then can’t seem to let go. “Back already? I’d only just got used to the quiet.”"
}

test "the dog that was on the quay has met the pilot" with test_tabs {
  set_time_limit(120s)
  letter = letter_of(2222, barnard_then_proxima)
  expect letter.contains("Lorentz died") and not letter.contains("never met")

  came = barnard_then_proxima.replay().game.from_twin.letters
      .first_where(it => year_of(it.sent.day) == 2222)?.arrived?.day
    else panic("it has come")
  orders = barnard_then_proxima.orders + [card_on(came, :answer(:dog_dies))]
  tab = open_caught_up(Logbook { ..barnard_then_proxima, orders })
  expect tab.has_text(css(".account .paper"), "your card about Lorentz’s death")
  expect not tab.has_text(css(".account .paper"), "would have liked you")
}

test "a dog that was never on the quay hasn't" with test_tabs {
  expect letter_of(2222, tau_ceti).contains("It seems unfair that you never met.")
}

test "a child who was on the quay doesn't ask whether the pilot is real" with test_tabs {
  set_time_limit(120s)
  expect open_caught_up(round_trips(1, [(:ross, 999)])).texts(css(".kin")).has("Mira, 4")
  letter = letter_of(2226, round_trips(1, [(:ross, 999), (:proxima, 800)]))
  expect letter.contains("Mira") and not letter.contains("real")
  expect letter_of(2226, tau_ceti).contains("Mira asked whether you’re real")
}

// `letters` has the words of all the letters so far, as they read on that day.
data Reunion { day: Int, home: Homecoming, welcome: Text, letters: List<Prose> }

// A game of short and long trips, with the reunion that the pilot saw after each.
data Tour { game: Game, cast: Cast, reunions: List<Reunion> = [] }

fn Tour.new(seed: Int) -> Tour {
  var rng = random.new(seed), tour = Tour { game: Game(seed), cast: Cast(seed) }
  days_between_letters = [400, 3000, 30_000][seed % 3]
  while tour.game.today() < 80 * 365 and tour.game.pilot_age() < 75 {
    for stop in [Star.all[1 + rng.below(5)], Star.sun] {
      tour.game.set_course(stop, 900 + rng.below(100))
      turn_back = tour.game.today() + 1 + rng.below([200, 2500, 9000][rng.below(3)])
      while tour.game.ship.port() is none and (stop == :sun or tour.game.today() < turn_back) {
        tour.game.pass_day()
        if tour.game.can_write() and rng.below(days_between_letters) == 0 {
          write_something(edit tour.game, edit rng)
        }
      }
    }

    home = Homecoming.of(tour.game) else panic("the ship is home")
    words = welcome(home, tour.game.pilot_age(), tour.cast)
    tour.reunions.push(Reunion {
      day: tour.game.today(),
      home,
      welcome: words,
      letters: tour.letters(),
    })
  }

  tour
}

fn write_something(edit game: Game, edit rng: random.Rng) {
  advice = Choice { matter: Matter.all[rng.below(Matter.all.size)], is_yes: rng.below(4) > 0 }
  unanswered = game.unanswered()
  card = unanswered.get(rng.below(unanswered.size + 1)).map(it => Card.answer(it.news))
  game.write(advice, "", card)
}

// A letter of the day of a homecoming was written before the pilot landed.
fn Tour.reunions_before(self, day: Int) -> List<Reunion> { @reunions.filter(it => it.day < day) }

fn Tour.posted(self, id: Int) -> News {
  @game.from_twin.letters[id].open() else panic("all the mail is in at home")
}

// Each letter from home, and how it came.
fn Tour.from_home(self) -> List<(News, Delivery)> {
  List.filled_by(@game.from_twin.letters.size, id => (@posted(id), Delivery.by_post(id)))
    + @game.quay_letters().map(news => (news, Delivery.by_hand))
}

// The letters of both twins, in the order that they were written.
fn Tour.letters(self) -> List<Prose> {
  sent = @game.from_pilot.letters
  dated = @from_home()
      .map(((news, delivery)) => (news.twin.day, twins_letter(news, delivery, @cast)))
    + List.filled_by(sent.size, id => (sent[id].sent.day, pilots_letter(@game.copies[id], @cast)))
  dated.sorted_by(it => it.0).map(it => it.1)
}

fn text_of(prose: Prose) -> Text { prose.paragraphs.map(it => it.text).join(" ") }

test "every third letter gives the years since a letter or a homecoming, if that's six or more" {
  set_time_limit(120s)
  var told = Set<Int>()
  for seed in 0..30 {
    tour = Tour(seed)
    arrivals = tour.game.from_pilot.letters.filter_map(letter => letter.arrived?.day)
    for id in 0..tour.game.from_twin.letters.size {
      news = tour.posted(id)
      contacts = arrivals.filter(day => day <= news.twin.day)
        + tour.reunions_before(news.twin.day).map(it => it.day)
      years = (news.twin.day - (contacts.max() else 0)) / 365
      text = text_of(twins_letter(news, :by_post(id), tour.cast))
      if years >= 6 and id % 3 == 0 and news.twin.died_on is none {
        expect text.contains("nothing from you for {years} years")
          or text.contains("It’s {years} years since I heard from you")
        told.add(years)
      } else {
        expect not text.contains("nothing from you") and not text.contains("since I heard")
      }
    }
  }

  // The games reach the shortest silence, and the words for a long one.
  expect told.has(6) and told.any(years => years >= 20)
}

test "a distant twin speaks of silence just after a trip of six years or more" {
  set_time_limit(120s)
  var lengths = Set<Int>()
  for seed in 0..30 {
    var left = 0
    for reunion in Tour(seed).reunions {
      years = (reunion.day - left) / 365
      is_distant = reunion.home.twin.died_on is none and reunion.home.twin.closeness < 30
      expect reunion.welcome.contains("offers a handshake") == is_distant
      expect reunion.welcome.contains("silence") == (is_distant and years >= 6)
      if is_distant { lengths.add(years) }
      left = reunion.day
    }
  }

  expect lengths.has(5) and lengths.has(6)
}

// The passages from home that a homecoming can make untrue.
table Passage      | words: Str {
  dog_dies         | "you never met"
  dogs_card        | "would have liked you"
  child_asks       | "whether you’re real"
  grandchilds_card | "will hear all about you"
  moms_card        | "it’s new to you"
  forgot_voice     | "couldn’t remember your voice"
  swifts           | "the ones you saw"
  half_a_life      | "been without you for about as long"
  doors            | "Nobody uses doors the way we did"
  box              | "For when you land"
}

fn Reunion.shows(self, relation: Relation) -> Bool {
  @home.family().any(it => it.relation == relation)
}

// This goes by what was drawn and told at the reunion.
fn Reunion.belies(self, passage: Passage, news: News) -> Bool {
  match passage {
    :dog_dies | :dogs_card => @home.twin.has_dog
    :child_asks => @shows(:first_child)
    :grandchilds_card => @shows(:grandchild)
    :moms_card => @home.life.journal.any(entry => entry.event is :asked(:house, _))
    :forgot_voice => news.entries.any(
      entry => entry.event == Event.happened(:forgot_voice) and entry.day - @day < 6 * 365
    )
    :swifts | :half_a_life | :doors | :box => true
  }
}

test "home rewords just the passages that an earlier homecoming has made untrue" {
  set_time_limit(120s)
  var reworded = Set<Passage>(), kept = Set<Passage>()
  for seed in 0..90 {
    tour = Tour(seed)
    for (news, delivery) in tour.from_home() {
      earlier = tour.reunions_before(news.twin.day)
      written = twins_letter(news, delivery, tour.cast).paragraphs
      never_home = News {
        ..news,
        twin: Snapshot { ..news.twin, past_homecomings: PastHomecomings {} },
      }

      for i, usual in twins_letter(never_home, delivery, tour.cast).paragraphs {
        // A silence has a test of its own.
        if usual.text.contains("from you for") or usual.text.contains("since I heard") { continue }

        passages = Passage.all.filter(it => usual.text.contains(it.words))
        untrue = passages.filter(passage => earlier.any(it => it.belies(passage, news)))
        expect (written[i] == usual) == untrue.is_empty()
        for passage in passages {
          expect written[i].text.contains(passage.words) == not untrue.has(passage)
          if untrue.has(passage) { reworded.add(passage) } else { kept.add(passage) }
        }
      }
    }
  }

  expect Passage.all.filter(it => not reworded.has(it)) == []
  expect [
    Passage.dog_dies,
    :dogs_card,
    :child_asks,
    :grandchilds_card,
    :moms_card,
    :forgot_voice,
  ].filter(it => not kept.has(it)) == []
}

test "the pilot hopes to meet a child only until one has been on the quay" {
  set_time_limit(120s)
  var answers = Set<Bool>()
  for seed in 0..30 {
    tour = Tour(seed)
    for id, note in tour.game.copies {
      if note.advice != yes(:child) { continue }
      earlier = tour.reunions_before(tour.game.from_pilot.letters[id].sent.day)
      has_met = earlier.any(it => it.shows(:first_child) or it.shows(:second_child))
      expect text_of(pilots_letter(note, tour.cast)).contains("like to meet them") == not has_met
      answers.add(has_met)
    }
  }

  expect answers.size == 2
}

test "nothing that happens later changes a letter's words" {
  set_time_limit(120s)
  for seed in 0..30 {
    tour = Tour(seed)
    at_the_end = tour.letters()
    for reunion in tour.reunions { expect at_the_end[..reunion.letters.size] == reunion.letters }
  }
}
