// What the letters and the reunions remember of earlier homecomings.
import random
import test_tabs { BrowserTab, css }
import ./helpers { card_on, open_caught_up, open_saved, round_trips }
import ./rules/calendar { year_of }
import ./rules/game { Game }
import ./rules/homecoming { Homecoming }
import ./rules/logbook { Logbook, Order }
import ./rules/stars { Star }
import ./rules/twin { News }
import ./words/cast { Cast }
import ./words/letters { Prose, twins_letter }
import ./words/reunion_words { welcome }

// Puts that year's letter from home back on the desk, and reads it.
fn letter_of(year: Int, logbook: Logbook) -> Text {
  replay = logbook.replay()
  expect replay.logbook == logbook
  letters_read = replay.game.inbox.find_where(
    id => year_of(replay.game.from_twin.letters[id].sent.day) == year
  ) else panic("that letter has come")
  tab = open_saved(Logbook { ..logbook, letters_read })
  text = tab.texts(css(".desk .paper :is(.greeting, .paragraph)")).join(" ")
  tab.close()
  text
}

fn welcome_in(logbook: Logbook) -> Text { open_caught_up(logbook).texts(css(".welcome"))[0] }

// The homecomings are in 2214 and 2225.
const barnard_then_proxima = round_trips(1, [(:barnard, 800), (:proxima, 800)])

// The only homecoming is in 2229.
const tau_ceti = round_trips(1, [(:tau_ceti, 800)])

test "a silence is counted from the last homecoming" with test_tabs {
  set_time_limit(120s)
  expect not letter_of(2218, barnard_then_proxima).contains("heard")
  expect letter_of(2220, barnard_then_proxima).starts_with("To the pilot,")
  expect letter_of(2224, barnard_then_proxima)
    .ends_with("I’ve heard nothing from you for 9 years. I know that it’s only physics.")
  expect welcome_in(barnard_then_proxima).starts_with("After so much silence")
}

test "with no homecoming, a silence is counted from the launch" with test_tabs {
  set_time_limit(120s)
  expect letter_of(2218, tau_ceti).contains("I’ve heard nothing from you for 18 years.")
  expect welcome_in(tau_ceti).starts_with("After so much silence")
}

test "after a short trip, a distant twin is reserved, and doesn't speak of silence" with test_tabs {
  set_time_limit(120s)
  left = tau_ceti.day
  orders: List<Order> = [
    Order { day: left, deed: :set_course(:proxima, 800) },
    Order { day: left + 100, deed: :set_course(:sun, 800) },
  ]
  logbook = Logbook { seed: 1, orders: tau_ceti.orders + orders, day: left + 365 }.replay().logbook
  expect welcome_in(logbook)
    == "Wren offers a handshake, and then can’t seem to let go. “Back already? I’d only just got used to the quiet.”"
}

test "the dog that was on the quay has met the pilot" with test_tabs {
  set_time_limit(120s)
  letter = letter_of(2222, barnard_then_proxima)
  expect letter.contains("Lorentz died") and not letter.contains("never met")

  came = barnard_then_proxima.replay().game.from_twin.letters
      .first_where(it => year_of(it.sent.day) == 2222)?.arrived?.day
    else panic("it has come")
  orders = barnard_then_proxima.orders + [card_on(came, :answer(:dog_dies))]
  tab = open_caught_up(Logbook { ..barnard_then_proxima, orders })
  expect tab.has_text(css(".account .paper"), "your card about Lorentz’s death")
  expect not tab.has_text(css(".account .paper"), "would have liked you")
}

test "a dog that was never on the quay hasn't" with test_tabs {
  expect letter_of(2222, tau_ceti).contains("It seems unfair that you never met.")
}

test "a child who was on the quay doesn't ask whether the pilot is real" with test_tabs {
  set_time_limit(120s)
  expect open_caught_up(round_trips(1, [(:ross, 999)])).texts(css(".kin")).has("Mira, 4")
  letter = letter_of(2226, round_trips(1, [(:ross, 999), (:proxima, 800)]))
  expect letter.contains("Mira") and not letter.contains("real")
  expect letter_of(2226, tau_ceti).contains("Mira asked whether you’re real")
}

data Reunion { day: Int, home: Homecoming, welcome: Text }

// A game of short and long trips, with the reunion that the pilot saw after each.
data Tour { game: Game, cast: Cast, reunions: List<Reunion> = [] }

fn Tour.new(seed: Int) -> Tour {
  var rng = random.new(seed), tour = Tour { game: Game(seed), cast: Cast(seed) }
  days_between_letters = [400, 3000, 30_000][seed % 3]
  while tour.game.today() < 80 * 365 and tour.game.pilot_age() < 75 {
    for stop in [Star.all[1 + rng.below(5)], Star.sun] {
      tour.game.set_course(stop, 900 + rng.below(100))
      turn_back = tour.game.today() + 1 + rng.below([200, 2500, 9000][rng.below(3)])
      while tour.game.ship.port() is none and (stop == :sun or tour.game.today() < turn_back) {
        tour.game.pass_day()
        if tour.game.can_write() and rng.below(days_between_letters) == 0 {
          tour.game.write(none, "")
        }
      }
    }

    home = Homecoming.of(tour.game) else panic("the ship is home")
    words = welcome(home, tour.game.pilot_age(), tour.cast)
    tour.reunions.push(Reunion { day: tour.game.today(), home, welcome: words })
  }

  tour
}

// A letter of the day of a homecoming was written before the pilot landed.
fn Tour.reunions_before(self, day: Int) -> List<Reunion> { @reunions.filter(it => it.day < day) }

fn Tour.posted(self, id: Int) -> News {
  @game.from_twin.letters[id].open() else panic("all the mail is in at home")
}

fn text_of(prose: Prose) -> Text { prose.paragraphs.map(it => it.text).join(" ") }

test "every third letter gives the years since a letter or a homecoming, if that's six or more" {
  set_time_limit(120s)
  var told = Set<Int>()
  for seed in 0..30 {
    tour = Tour(seed)
    arrivals = tour.game.from_pilot.letters.filter_map(letter => letter.arrived?.day)
    for id in 0..tour.game.from_twin.letters.size {
      news = tour.posted(id)
      contacts = arrivals.filter(day => day <= news.twin.day)
        + tour.reunions_before(news.twin.day).map(it => it.day)
      years = (news.twin.day - (contacts.max() else 0)) / 365
      text = text_of(twins_letter(news, id, tour.cast))
      if years >= 6 and id % 3 == 0 and news.twin.died_on is none {
        expect text.contains("nothing from you for {years} years")
          or text.contains("It’s {years} years since I heard from you")
        told.add(years)
      } else {
        expect not text.contains("nothing from you") and not text.contains("since I heard")
      }
    }
  }

  // The games reach the shortest silence, and the words for a long one.
  expect told.has(6) and told.any(years => years >= 20)
}

test "a distant twin speaks of silence just after a trip of six years or more" {
  set_time_limit(120s)
  var lengths = Set<Int>()
  for seed in 0..30 {
    var left = 0
    for reunion in Tour(seed).reunions {
      years = (reunion.day - left) / 365
      is_distant = reunion.home.twin.died_on is none and reunion.home.twin.closeness < 30
      expect reunion.welcome.contains("offers a handshake") == is_distant
      expect reunion.welcome.contains("silence") == (is_distant and years >= 6)
      if is_distant { lengths.add(years) }
      left = reunion.day
    }
  }

  expect lengths.has(5) and lengths.has(6)
}
