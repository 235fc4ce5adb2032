// How the letters tell of the life that the pilot finds.
import test_tabs { css }
import ./helpers/days { fly }
import ./helpers/logbooks { as_of, round_trips }
import ./helpers/page { finish_voyage, open_caught_up, set_off }
import ./rules/game { Game }
import ./rules/logbook { Logbook, Order }
import ./rules/ship { Ship }
import ./rules/stars { Star }
import ./words/cast { Cast }
import ./words/letters { pilots_letter, twins_letter }

const one_way = Ship().plan(:tau_ceti, 999).days
const scoop = "I’m telling you before anyone"
const bells = "They rang every bell"

test "of three letters from the living star, only the first is news" with test_tabs {
  set_time_limit(120s)
  tab = open_caught_up(as_of(round_trips(1, [(:tau_ceti, 999)]), one_way))
  for number in 1..=3 {
    for button in ["Wait for a letter", "Skip ahead", "Write back"] { tab.click(button) }
    expect tab.has_text(css(".draft"), scoop) == (number == 1)
    expect tab.has_text(css(".draft"), "life at Tau Ceti")
      and tab.has_text(css(".draft"), "a picture")
    for button in ["Send", "Put it away"] { tab.click(button) }
  }

  set_off(tab, :sun, notch: 7)
  expect finish_voyage(tab).filter(it => it.words.contains(bells)).map(it => it.year) == ["2224"]
  replies = tab.texts(css(".account .reply"))
  expect replies.size == 2 and replies.all(it => it.contains("Tau Ceti") and not it.contains(bells))

  for number in 1..=3 {
    tab.click(css("tr:nth-child({number} of :has(.subject.pilot)) .subject"))
    expect tab.has_text(css("dialog"), scoop) == (number == 1)
    tab.click("Close")
  }
}

test "the life isn't news once the pilot has been home since finding it" with test_tabs {
  set_time_limit(120s)
  trips = round_trips(1, [(:tau_ceti, 999), (:tau_ceti, 999)])
  letter: List<Order> = [Order { day: 3 * one_way, deed: :write(none, "") }]
  tab = open_caught_up(Logbook { ..trips, orders: (letter + trips.orders).sorted_by(it => it.day) })
  expect tab.is_visible("Home, in 2247")
  [reply] = tab.texts(css(".account .reply")) else panic("one letter is acknowledged")
  expect reply.contains("Tau Ceti") and not reply.contains(bells)

  tab.click("A picture of Tau Ceti")
  expect tab.has_text(css("dialog"), "life at Tau Ceti") and not tab.has_text(css("dialog"), scoop)
}

test "wherever the pilot goes and writes, the life is news just until home can have heard of it" {
  set_time_limit(120s)
  stops: List<(Star, Int)> = [(:sun, 0), (:proxima, 1), (:tau_ceti, 0), (:tau_ceti, 2)]
  var game = Game(1), is_found = false, is_known = false, announced = 0
  for (star, letters) in [stops[each(0..4)], stops[each(0..4)], stops[each(0..4)]] {
    if game.ship.port() != star { fly(edit game, star, 999) }
    if star == :tau_ceti { is_found = true }
    if star == :sun and is_found { is_known = true }
    for _ in 0..letters {
      game.pass_day()
      game.write(none, "")
      text = pilots_letter(game.copies[game.copies.size - 1], Cast(1)).paragraphs[0].text
      expect text.contains("a picture") and text.contains("life at") == (star == :tau_ceti)
      expect text.contains(scoop) == (star == :tau_ceti and not is_known)
      if text.contains(scoop) { announced += 1 }
      if star == :tau_ceti { is_known = true }
    }
  }

  if not game.is_home() { fly(edit game, :sun, 999) }
  from_home = game.news().flat_map(news => twins_letter(news, :by_hand, Cast(1)).paragraphs)
  expect from_home.count(it => it.text.contains(bells)) == announced
}
