import json
import test_tabs { BrowserTab, css, open_tab }
import ../helpers/logbooks { as_of, card_on, day_of_letter, round_trips, trip_with_cards }
import ../helpers/page { at_letter, is_inside, open_caught_up, open_saved, stored_logbook }
import ../rules/big_news { BigNews }
import ../rules/logbook { Logbook, Order }
import ../rules/matters { no }

with test_tabs

fn choose_a_card(tab: BrowserTab, button: Str = "Write back") {
  tab.click(button)
  tab.click("A card")
}

fn offered(tab: BrowserTab) -> List<Text> { tab.texts(css(".answers button")) }

test "at the first letter, any twin's form offers the four kinds, and no news" {
  tab = at_letter(round_trips(each(1, 4), [(:tau_ceti, 800)]), 105)
  choose_a_card(tab)
  expect tab.texts(css(".picker button")) == [
    "Open when you’re ill for health",
    "Open when you’ve lost someone for company",
    "Open when times are hard for money",
    "Open when there’s joy for company",
  ]
  expect tab.texts(css(".picker dd")) == ["No cards"]
}

test "a card goes with advice and a line, can be taken back, and isn't in the next letter" {
  tab = at_letter(round_trips(1, [(:tau_ceti, 800)]), 105)
  tab.click("Write back")
  tab.click("Stay single")
  tab.click("A card")
  tab.type("A line of your own", "I’m here")
  for _ in 0..2 { tab.click("Open when you’re ill for health") }
  expect tab.count(css(".draft .enclosure")) == 0
  tab.click("Open when you’ve lost someone for company")
  expect tab.has_text(css(".draft .enclosure"), "Inside, it says, “I’m here”")
  tab.click("Send")
  expect stored_logbook(tab).orders.last()
    == card_on(105, :sealed(:loss), line: "I’m here", advice: no(:marriage))

  tab.click("Put it away")
  tab.click("Skip ahead")
  choose_a_card(tab)
  expect tab.count(css("[aria-pressed=true]")) == 0
  expect tab.texts(css(".picker dd")) == ["No cards", "Open when you’ve lost someone"]
}

test "the form has the drawer as it was last heard of, and the sealed cards sent since" {
  trip = trip_with_cards(1, :tau_ceti, 500, [
    :sealed(:illness), :sealed(:loss), :sealed(:joy), :sealed(:loss),
  ])
  (ill, lost, joy) =
    ("Open when you’re ill", "Open when you’ve lost someone", "Open when there’s joy")
  (letter, year, shown): (Int, Int, List<Text>) = each(
    (5, 2203, ["{ill} · {lost} · {joy}", "{lost}"]),
    (7, 2206, ["{lost} · {joy} · {lost}"]),
    (10, 2212, ["{lost}"]),
  )
  tab = at_letter(trip, day_of_letter(:tau_ceti, 500, letter))
  choose_a_card(tab)
  expect tab.texts(css(".picker dd")) == shown
  expect tab.texts(css(".picker dt"))[0].contains("In {year}")
}

test "news is offered from the day that it's told, desk first, until it's been answered" {
  trip = trip_with_cards(1, :tau_ceti, 800, [:sealed(:loss)])
  told = day_of_letter(:tau_ceti, 800, 10)
  before = open_caught_up(as_of(trip, told - 1))
  choose_a_card(before, button: "Write home")
  expect offered(before) == ["The flood 2204"]
  before.close()

  tab = at_letter(trip, told)
  choose_a_card(tab)
  expect offered(tab)
    == ["The wedding 2212 · in this letter", "Mom’s death 2211 · in this letter", "The flood 2204"]
  tab.click("Mom’s death 2211 · in this letter")
  for button in ["Send", "Put it away", "Skip ahead"] { tab.click(button) }
  choose_a_card(tab)
  expect offered(tab)
    == ["Becoming harbor master 2213 · in this letter", "The wedding 2212", "The flood 2204"]
}

// A day out for Proxima, after a trip to Barnard's Star.
fn second_voyage() -> Logbook {
  var logbook = round_trips(1, [(:barnard, 600)])
  logbook.orders.push(Order { day: logbook.day, deed: :set_course(:proxima, 900) })
  logbook.day += 1
  logbook
}

test "news from the quay can be answered, and an unsent letter keeps its card" {
  tab = open_caught_up(second_voyage())
  choose_a_card(tab, button: "Write home")
  expect offered(tab)[..2] == ["Ned’s birth 2219", "The pneumonia 2219"]
  tab.click("The pneumonia 2219")
  tab.click("Not now")
  tab.reload()
  tab.click("Write home")
  expect tab.texts(css("[aria-pressed=true]")) == ["The pneumonia 2219"]
  tab.click("Send")

  var game = stored_logbook(tab).replay().game
  game.set_course(:sun, 999)
  game.pass_day()
  life = game.meet_twin()?.life else panic("the ship is home")
  expect life.cards.openings.map(it => (it.day, it.added)) == [(second_voyage().day + 1, 4)]
  expect life.fortunes.health == 80 + 4 - 12 + 4
}

test "a saved game that answers news before it has happened is cut back" {
  (news, is_mended) = each((BigNews.pneumonia, false), (BigNews.bank_fails, true))
  var logbook = second_voyage()
  logbook.orders.push(card_on(logbook.day, :answer(news)))
  expect (logbook.replay().logbook.orders == second_voyage().orders) == is_mended
  expect open_saved(logbook).is_visible(css(".mended")) == is_mended
}

test "a draft's answer is left out if the game is cut back to before its news" {
  tab = open_caught_up(second_voyage())
  choose_a_card(tab, button: "Write home")
  tab.click("The pneumonia 2219")
  tab.type("A line of your own", "Wrap up")
  tab.store(:local, "logbook", json.encode(as_of(second_voyage(), 50)))
  tab.click("Write home")
  expect tab.count(css(".draft .enclosure")) == 0
  tab.click("Send")
  expect stored_logbook(tab).orders.last() == Order { day: 50, deed: :write(none, "Wrap up") }
}

test "two tabs that answer the same news at once send one card" {
  tab = open_caught_up(second_voyage())
  other = open_tab("/")
  choose_a_card(tab, button: "Write home")
  tab.click("The pneumonia 2219")
  other.click("Write home")
  expect other.texts(css("[aria-pressed=true]")) == ["The pneumonia 2219"]
  tab.click("Send")
  expect not other.is_visible("Send")
  for button in ["Fly on", "Skip ahead"] { other.click(button) }
  choose_a_card(other, button: "Write back")
  expect not offered(other).has("The pneumonia 2219")
    and stored_logbook(other).replay().game.copies.size == 1
}

test "on a phone, every card can be reached and tapped, clear of the letter" {
  set_time_limit(120s)
  tab = at_letter(round_trips(1, [(:chara, 900)]), day_of_letter(:chara, 900, 31))
  choose_a_card(tab)
  expect offered(tab).size == 11
  for (width, height) in [(320, 568), (390, 800), (1000, 700)] {
    tab.resize(width, height)
    expect not tab.overflows_horizontally(css("dialog"))
    for control in ["The flood 2204", "Open when you’re ill for health"] {
      tab.focus(control)
      (letter, used) = (tab.bounding_box(css(".answering")), tab.bounding_box(control))
      expect is_inside(used, tab.bounding_box(css("dialog"))) and not used.overlaps(letter)
      expect used.height >= 44.0 and not used.overlaps(tab.bounding_box(css(".buttons")))
    }
  }
}
