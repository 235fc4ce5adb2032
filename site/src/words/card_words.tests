import ../helpers/days { live_until, twin_on }
import ../helpers/logbooks { card_on, day_of_letter, trip_with, trip_with_cards }
import ../rules/big_news { big_days }
import ../rules/calendar { year_of }
import ../rules/logbook { Logbook }
import ../rules/matters { yes }
import ../rules/twin { News, Note, Twin }
import ./letters { pilots_letter, twins_letter }

fn paragraphs(news: News, seed: Int) -> List<Text> {
  twins_letter(news, :by_hand, Cast(seed)).paragraphs.map(it => it.text)
}

// The paragraphs from home that have these words, each with the year that it was written.
fn mentions(logbook: Logbook, words: Str) -> List<(Int, Text)> {
  replay = logbook.replay()
  expect replay.logbook == logbook
  replay.game.news().flat_map(
    news => paragraphs(news, logbook.seed)
      .filter(it => it.contains(words))
      .map(it => (year_of(news.twin.day), it))
  )
}

test "the pilot's own line goes inside the card" {
  note = Note { own_words: "I’m here", card: :sealed(:loss) }
  expect pilots_letter(note, Cast(1)).paragraphs[1..].map(it => it.text) == [
    "I’m enclosing a sealed card, marked “Open when you’ve lost someone”. Inside, it says, “I’m here”",
  ]
}

test "the twin tells of putting a card away, and quotes its line only once it's opened" {
  trip = trip_with(1, :tau_ceti, 800, [card_on(105, :sealed(:loss), line: "I’m here")])
  expect mentions(trip, "went into the drawer").map(it => it.0) == [2201]
  expect mentions(trip, "I’m here") == [
    (
      2212,
      "I opened the card marked “Open when you’ve lost someone”, on the night that Mom died. For a minute there were two of us in that kitchen. Inside, you’d written, “I’m here”",
    ),
  ]
}

test "the twin tells of opening a card to make room" {
  trip = trip_with_cards(1, :tau_ceti, 500, [
    :sealed(:illness), :sealed(:loss), :sealed(:joy), :sealed(:loss),
  ])
  [(year, text)] = mentions(trip, "only holds three") else panic("it's told once")

  // The fourth card arrives on day 2,190, which is a letter day.
  expect year == 2206 and text.contains("early, the one marked “Open when you’re ill”")
}

test "the reply to an answer gives a baby's age on the day that it arrived" {
  // Mira is 11 by the time that this is handed over.
  letter = card_on(day_of_letter(:tau_ceti, 800, 13), :answer(:first_child), advice: yes(:child))
  expect mentions(trip_with(1, :tau_ceti, 800, [letter]), "your card") == [
    (
      2229,
      "I opened your card about Mira’s birth, which was 10 years ago. Mira is 10 as I read it, and still has our ears.",
    ),
  ]
}

test "the reply to a wedding card says that the partner has died since" {
  told = day_of_letter(:chara, 900, 10)
  trip = trip_with(5, :chara, 900, [card_on(told, :answer(:wedding))])
  [(year, text)] = mentions(trip, "your card") else panic("it's told once")
  expect (year_of(told), year) == (2235, 2260)
  expect text.contains("which was 46 years ago. Paloma has died since")
  expect trip.replay().game.meet_twin()?.life.cards.openings.map(it => (year_of(it.day), it.added))
    == some([(2258, 2)])
}

test "a partner who dies after the card has come, and before the reply is sent, is alive in it" {
  // Yuki dies on day 21,547.
  (arrival, is_told) = each((21_546, false), (21_547, true))
  var twin = twin_on(arrival)
  twin.receive(0, Note { card: :answer(:wedding) })
  live_until(edit twin, 21_600)
  expect paragraphs(twin.tell_news(), 1).any(it => it.contains("Yuki has died since")) == is_told
}

test "the family's letter about the death says how many cards are in the drawer" {
  (count, said): (Int, List<Text>) =
    each((0, []), (1, ["2256 One card"]), (2, ["2256 Two cards"]), (4, ["2256 Three cards"]))
  trip =
    trip_with(4, :chara, 900, List.filled_by(count, i => card_on(210 + i, :sealed(:hard_times))))
  expect mentions(trip, "still sealed, in the drawer")
      .map(((year, text)) => "{year} {text.cut_text(" of yours").0}")
    == said
}

test "every piece of big news has words of its own, right after it, for either sort of card" {
  set_time_limit(120s)
  var seen = Set<BigNews>(), sealed_words = Set<Text>()
  for seed in 0..12 {
    var twin = Twin(seed)
    while twin.life.died_on is none {
      twin.pass_day()
      [big_day] = big_days(twin.tell_news().entries) else continue
      if twin.life.died_on is not none or seen.has(big_day.news) { continue }
      seen.add(big_day.news)

      var again = twin_on(big_day.day - 1, seed)
      again.receive(0, Note { card: :sealed(big_day.news.kind), own_words: "First" })
      expect not paragraphs(again.tell_news(), seed).any(it => it.contains("First"))
      again.pass_day()
      again.pass_day()
      again.receive(1, Note { card: :answer(big_day.news), own_words: "Second" })
      [_, opened, reply, answered] =
        paragraphs(again.tell_news(), 0) else panic("four things are told")
      expect opened.ends_with("“First”") and not reply.contains("Second")
      expect answered.contains("1 day ago")
        and answered.contains("already been there")
        and answered.ends_with("“Second”")
      expect answered.contains("is 1 day old")
        == (big_day.news is :first_child | :second_child | :grandchild)
      sealed_words.add(opened)
    }
  }

  expect sealed_words.size == BigNews.all.size
}
