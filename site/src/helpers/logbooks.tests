// Saved games, for the tests of the rules and of the page to start from.
import ../rules/cards { Card }
import ../rules/logbook { Logbook, Order }
import ../rules/matters { Choice }
import ../rules/ship { Ship, Speed }
import ../rules/stars { Star }

// A game that's been to each of these stars and straight back, and has written nothing.
pub fn round_trips(seed: Size, trips: [(Star, Speed)]) -> Logbook {
  var logbook = Logbook { seed }
  for (star, speed) in trips {
    for to in [star, Star.sun] {
      logbook.orders.push(Order { day: logbook.day, deed: :set_course(to, speed) })
      logbook.day += Ship().plan(star, speed).days
    }
  }

  logbook
}

// The day on which this letter from home, counting from 1, reaches a ship that goes there and back.
pub fn day_of_letter(star: Star, speed: Speed, number: Int) -> Size {
  game = round_trips(0, [(star, speed)]).replay().game
  game.from_twin.letters[number - 1].arrived?.day else panic("all the mail is in at home")
}

pub fn card_on(day: Size, card: Card, line: Str = "", advice: Choice? = none) -> Order {
  Order { day, deed: :write_with_card(advice, line, card) }
}

// A trip to a star and straight back, on which these letters are written.
pub fn trip_with(seed: Size, star: Star, speed: Speed, letters: [Order]) -> Logbook {
  trip = round_trips(seed, [(star, speed)])
  Logbook { ..trip, orders: (trip.orders + letters).sorted_by(order => order.day) }
}

// The same trip, with a card sent at each of the first letters from home.
pub fn trip_with_cards(seed: Size, star: Star, speed: Speed, cards: [Card]) -> Logbook {
  letters = List.filled_by(cards.size, i => card_on(day_of_letter(star, speed, i + 1), cards[i]))
  trip_with(seed, star, speed, letters)
}

// A trip to a star and back, with a numbered reply to each letter on the day that it comes.
pub fn trip_with_replies(star: Star, speed: Speed = 800) -> Logbook {
  game = round_trips(1, [(star, speed)]).replay().game
  days = game.from_twin.letters.filter_map(it => it.arrived?.day).filter(day => day < game.today())
  replies =
    List.filled_by(days.size, i => Order { day: days[i], deed: :write(none, "Reply {i + 1}") })
  trip_with(1, star, speed, replies)
}

// The game as it stood on this day, before the day's orders.
pub fn as_of(logbook: Logbook, day: Size) -> Logbook {
  Logbook { ..logbook, orders: logbook.orders.filter(order => order.day < day), day }
}
