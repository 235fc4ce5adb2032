// Steps that the page's tests share.
import json
import test_tabs { BoundingBox, BrowserTab, open_tab }
import ./rules/cards { Card }
import ./rules/logbook { Logbook, Order }
import ./rules/matters { Choice, Matter, yes }
import ./rules/ship { Ship, Speed }
import ./rules/stars { Star }

pub fn open_saved(logbook: Logbook) -> BrowserTab {
  tab = open_tab("/")
  tab.store(:local, "logbook", json.encode(logbook))
  tab.reload()
  tab
}

// Opens a game in which every letter that has come has been put away.
pub fn open_caught_up(logbook: Logbook) -> BrowserTab {
  replay = logbook.replay()
  expect replay.logbook == logbook
  open_saved(Logbook { ..logbook, letters_read: replay.game.inbox.size })
}

// Opens the game with the last letter that has come on the desk.
pub fn at_letter(logbook: Logbook, day: Size) -> BrowserTab {
  so_far = as_of(logbook, day)
  open_saved(Logbook { ..so_far, letters_read: so_far.replay().game.inbox.size - 1 })
}

// A game that's been to each of these stars and straight back, and has written nothing.
pub fn round_trips(seed: Size, trips: [(Star, Speed)]) -> Logbook {
  var logbook = Logbook { seed }
  for (star, speed) in trips {
    for to in [star, Star.sun] {
      logbook.orders.push(Order { day: logbook.day, deed: :set_course(to, speed) })
      logbook.day += Ship().plan(star, speed).days
    }
  }

  logbook
}

// The day on which this letter from home, counting from 1, reaches a ship that goes there and back.
pub fn day_of_letter(star: Star, speed: Speed, number: Int) -> Size {
  game = round_trips(0, [(star, speed)]).replay().game
  game.from_twin.letters[number - 1].arrived?.day else panic("all the mail is in at home")
}

pub fn card_on(day: Size, card: Card, line: Str = "", advice: Choice? = none) -> Order {
  Order { day, deed: :write_with_card(advice, line, card) }
}

// A trip to a star and straight back, on which these letters are written.
pub fn trip_with(seed: Size, star: Star, speed: Speed, letters: [Order]) -> Logbook {
  trip = round_trips(seed, [(star, speed)])
  Logbook { ..trip, orders: (trip.orders + letters).sorted_by(order => order.day) }
}

// The same trip, with a card sent at each of the first letters from home.
pub fn trip_with_cards(seed: Size, star: Star, speed: Speed, cards: [Card]) -> Logbook {
  letters = List.filled_by(cards.size, i => card_on(day_of_letter(star, speed, i + 1), cards[i]))
  trip_with(seed, star, speed, letters)
}

// A trip to a star and back, with a numbered reply to each letter on the day that it comes.
pub fn trip_with_replies(star: Star, speed: Speed = 800) -> Logbook {
  game = round_trips(1, [(star, speed)]).replay().game
  days = game.from_twin.letters.filter_map(it => it.arrived?.day).filter(day => day < game.today())
  replies =
    List.filled_by(days.size, i => Order { day: days[i], deed: :write(none, "Reply {i + 1}") })
  trip_with(1, star, speed, replies)
}

// The game as it stood on this day, before the day's orders.
pub fn as_of(logbook: Logbook, day: Size) -> Logbook {
  Logbook { ..logbook, orders: logbook.orders.filter(order => order.day < day), day }
}

pub fn open_game() -> BrowserTab { open_saved(Logbook { seed: 1 }) }

// At the first speed, 80% of light's, Barnard's Star is 2,720 days away.
pub fn launch_for_barnard() -> BrowserTab {
  tab = open_game()
  tab.type("Destination", "barnard")
  tab.click("Fly to Barnard’s Star")
  tab
}

// The notches from 0 are 50%, 60%, 70%, 80%, 90%, 95%, 99% and 99.9% of light's speed.
pub fn set_off(tab: BrowserTab, to: Star, notch: Int = 3) {
  tab.type("Destination", to.name)
  tab.type("Speed", "{notch}")
  tab.click(if to == :sun { "Fly home" } else { "Fly to {to.title}" })
}

pub fn launch_as(name: Str, star: Star, notch: Int = 3) -> BrowserTab {
  tab = open_game()
  tab.type("Your name", name)
  set_off(tab, star, notch)
  tab
}

pub fn finish_voyage(tab: BrowserTab) {
  loop {
    button = ["Skip ahead", "Put it away"].first_where(label => tab.is_visible(label)) else return
    tab.click(button)
  }
}

pub fn travel(tab: BrowserTab, to: Star, notch: Int = 3) {
  set_off(tab, to, notch)
  finish_voyage(tab)
}

// This advice leaves on day 2,720 and arrives on day 4,896, over a year after the wedding.
pub fn write_from_barnard(advice: Str = "Stay single") -> BrowserTab {
  tab = launch_for_barnard()
  finish_voyage(tab)
  tab.click("Write home")
  tab.click(advice)
  tab.click("Send")
  tab
}

// A trip to 82 Eridani and back at 80%, with a letter that says yes to each matter in turn.
pub const days_to_eridani = 8987
pub const pilots_days: List<Int> = [1000, 3000, 5000, 7000, 8987, 10_000, 12_000, 14_000, 17_000]

pub const twins_days: List<Int> =
  List.filled_by(28, i => [21, 120, 365, 730, 1095].get(i) else ((i - 3) * 730))

pub fn correspond_to_eridani(until: Size = 2 * days_to_eridani) -> BrowserTab {
  var orders: List<Order> = [
    Order { day: 0, deed: :set_course(:eridani, 800) },
    Order { day: days_to_eridani, deed: :set_course(:sun, 800) },
  ]
  for i, day in pilots_days {
    orders.push(Order { day, deed: :write(yes(Matter.all[i]), "") })
  }

  orders.retain(order => order.day <= until)
  logbook = Logbook { seed: 1, orders: orders.sorted_by(order => order.day), day: until }
  open_caught_up(logbook)
}

pub fn light_days_from_home(day: Int) -> Int { min(day, 2 * days_to_eridani - day) * 4 / 5 }

// On that trip, two letters cross if they're sent closer together than light could go between them.
pub fn should_cross(twins_day: Int, pilots_day: Int) -> Bool {
  (twins_day - pilots_day).abs() < light_days_from_home(pilots_day)
}

pub fn number(tab: BrowserTab, target: Str, name: Str) -> F64 {
  tab.attribute(target, name)?.to_float() else panic("{name} should be a number")
}

pub fn is_inside(inner: BoundingBox, outer: BoundingBox) -> Bool {
  outer.x <= inner.x
    and outer.y <= inner.y
    and inner.x + inner.width <= outer.x + outer.width
    and inner.y + inner.height <= outer.y + outer.height
}
