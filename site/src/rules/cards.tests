import ../helpers/days { twin_on }
import ../helpers/logbooks {
  as_of, card_on, day_of_letter, round_trips, trip_with, trip_with_cards,
}
import ./calendar { year_of }
import ./game { CannotWrite, Game }
import ./life { Life }
import ./logbook { Logbook, Order }
import ./matters { yes }
import ./twin { Note }

fn life_at_home(logbook: Logbook) -> Life {
  replay = logbook.replay()
  expect replay.logbook == logbook
  replay.game.meet_twin()?.life else panic("the ship is home")
}

// Each opening's letter, day, occasion and points.
fn openings(life: Life) -> List<(Int, Int, Occasion, Int)> {
  life.cards.openings.map(it => (it.enclosure.letter, it.day, it.occasion, it.added))
}

test "a sealed card waits for news of its kind, and then adds 8 points" {
  life = life_at_home(trip_with_cards(1, :tau_ceti, 800, [:sealed(:loss)]))
  expect life.cards.openings[0].enclosure.arrived == 189
  expect openings(life) == [(0, 4172, :on_the_day(:mom_dies), 8)]
}

test "a fourth card pushes out the oldest, and the rest are opened in the order sent" {
  life = life_at_home(trip_with_cards(1, :tau_ceti, 500, [
    :sealed(:illness), :sealed(:loss), :sealed(:joy), :sealed(:loss),
  ]))
  expect openings(life).map(((letter, day, occasion, _)) => (letter, year_of(day), occasion)) == [
    (0, 2206, :making_room(3)),
    (1, 2211, :on_the_day(:mom_dies)),
    (2, 2212, :on_the_day(:wedding)),
    (3, 2221, :on_the_day(:dog_dies)),
  ]
  expect life.cards.openings.map(it => it.added) == [0, 8, 8, 0]
}

test "a card that arrives on the day itself has missed that news" {
  (sent, arrived, opened, news) =
    each((1154, 1731, 1733, BigNews.flood), (1155, 1733, 7734, BigNews.bank_fails))
  life = life_at_home(trip_with(1, :tau_ceti, 500, [card_on(sent, :sealed(:hard_times))]))
  expect life.cards.openings[0].enclosure.arrived == arrived
  expect openings(life) == [(0, opened, :on_the_day(news), 8)]
}

test "two cards for illness keep a twin alive for the homecoming" {
  life = life_at_home(trip_with_cards(1, :chara, 900, [:sealed(:illness), :sealed(:illness)]))
  expect openings(life)
    == [(0, 7222, :on_the_day(:pneumonia), 8), (1, 8999, :on_the_day(:heart), 8)]
  expect life.died_on is none and year_of(life.day) == 2261
}

test "a card's points come at once, in time to put off a death that day" {
  expect life_at_home(round_trips(0, [(:chara, 900)])).died_on == 19_748
  sent = day_of_letter(:chara, 900, 4)
  life = life_at_home(trip_with(0, :chara, 900, [card_on(sent, :sealed(:illness))]))
  expect openings(life) == [(0, 19_748, :on_the_day(:broken_hip), 8)]
  expect (year_of(sent), life.died_on.map(year_of)) == (2219, some(2255))
}

test "a card stays sealed if it's in the drawer at the death, or comes after it" {
  letters = [card_on(210, :sealed(:hard_times)), card_on(22_000, :sealed(:loss))]
  life = life_at_home(trip_with(4, :chara, 900, letters))
  expect life.cards.drawer.map(it => it.letter) == [0] and life.cards.openings.is_empty()
}

test "cards that arrive together go in the order written, and wait through a homecoming" {
  var orders: List<Order> = [Order { day: 0, deed: :set_course(:proxima, 500) }]
  orders.push(Order { day: 100, deed: :set_course(:sun, 999) })
  for i, kind in [NewsKind.joy, NewsKind.illness, NewsKind.loss, NewsKind.loss] {
    orders.push(card_on(101 + i, :sealed(kind)))
  }

  first = Logbook { seed: 1, orders, day: 999 }.replay().logbook
  expect life_at_home(first).cards.drawer.map(it => (it.letter, it.arrived))
    == [(1, 151), (2, 151), (3, 151)]

  orders.push(Order { day: first.day, deed: :set_course(:proxima, 500) })
  orders.push(Order { day: first.day + 2500, deed: :set_course(:sun, 500) })
  life = life_at_home(Logbook { seed: 1, orders, day: first.day + 5000 })
  expect openings(life) == [(0, 151, :making_room(3), 0), (2, 4172, :on_the_day(:mom_dies), 8)]
}

test "an answer adds 4 points until the news is ten years old, and then 2" {
  // The flood is on day 1,733.
  (day, points) = each((1734, 4), (1733 + 3649, 4), (1733 + 3650, 2))
  var twin = twin_on(day)
  before = copy twin.life.fortunes
  twin.receive(0, Note { card: :answer(:flood) })
  expect twin.life.fortunes == Fortunes { ..before, money: before.money + points }
  expect twin.life.cards.drawer.is_empty()
}

test "an answer adds nothing if a sealed card was opened for that news" {
  letters = [
    card_on(105, :sealed(:loss)),
    card_on(day_of_letter(:tau_ceti, 800, 10), :answer(:mom_dies)),
  ]
  life = life_at_home(trip_with(1, :tau_ceti, 800, letters))
  answer = life.cards.openings[1]
  expect (year_of(letters[1].day), year_of(answer.day), answer.added) == (2219, 2227, 0)
  expect answer.occasion is :answered(late) and late.was_helped and late.days_since / 365 == 16
}

test "an answer counts even if its letter's advice is too late" {
  told = day_of_letter(:tau_ceti, 800, 13)
  trip = trip_with(1, :tau_ceti, 800, [card_on(told, :answer(:first_child), advice: yes(:child))])
  expect not as_of(trip, told - 1).replay().game.can_enclose(:answer(:first_child))
  twin = trip.replay().game.meet_twin() else panic("the ship is home")
  expect year_of(told) == 2223 and twin.readings[0].verdict == :too_late(true)
  expect twin.life.cards.openings.map(it => (it.day, it.added)) == [(10_387, 2)]
}

test "news can be answered only once it's been told, and only once" {
  // By now Mom has died, but only word of the flood has reached the ship.
  var game = as_of(round_trips(1, [(:tau_ceti, 800)]), 6200).replay().game
  expect game.unanswered() == [BigDay { news: :flood, day: 1733 }]
  for news in BigNews.all.filter(it => it != :flood) {
    expect game.write(none, "", :answer(news)) fails CannotWrite {}
  }

  game.write(none, "", :answer(:flood))
  game.pass_day()
  expect game.write(none, "", :answer(:flood)) fails CannotWrite {}
  expect game.unanswered().is_empty() and game.copies.size == 1
}
