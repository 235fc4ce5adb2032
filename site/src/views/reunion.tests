import test_tabs { BrowserTab, css, wait }
import ../helpers/logbooks {
  card_on, day_of_letter, round_trips, trip_with, trip_with_cards, trip_with_replies,
}
import ../helpers/page {
  finish_voyage, open_caught_up, open_game, set_off, travel, write_from_barnard,
}
import ../rules/life { Life }
import ../rules/logbook { Logbook, Order }
import ../rules/matters { no, yes }
import ../rules/stars { Star }

with test_tabs

// The reunion after a trip at 80%, on which the same letter was sent on each of these days.
fn home_from(star: Star, days: [Size], advice: Choice?) -> BrowserTab {
  letters = days.map(day => Order { day, deed: :write(advice, "") })
  open_caught_up(trip_with(1, star, 800, letters))
}

test "the reunion has both ages, and every crossing" {
  tab = write_from_barnard()
  travel(tab, :sun)

  // 5,440 days pass on Earth, and three fifths of that aboard.
  expect tab.is_focused(css("h2", text: "Home, in 2214"))
  expect tab.texts(css(".scene text")) == ["Yuki, 39", "Wren, 39", "You, 33"]
  expect tab.texts(css(".summary")) == [
    "You’ve lived 8.9 years since the launch, and Earth has lived 14.9 years. The living world is still out there.",
  ]
  expect tab.texts(css(".choices span")) == [
    "You never said.",
    "Your advice came too late.",
    "A letter could still count.",
    "A letter could still count.",
  ]
  expect tab.texts(css(".tally")) == ["12 letters delivered · 0 still traveling"]
  expect tab.count(css(".wide-only .crossing")) == 7
  expect (tab.count(css(".dog")), tab.count(css(".boats, .sea-wall, .glasses"))) == (1, 0)
}

test "the same advice, sent in time, changes who is on the quay" {
  tab = home_from(:barnard, [500], no(:marriage))
  expect tab.texts(css(".scene text")) == ["Wren, 39", "You, 33"]
  expect tab.texts(css(".changed > *"))
    == ["2212 · Marriage", "Stay single", "Your letter decided it."]
}

test "each twin is drawn at their own age" {
  // Tau Ceti and back is 29.8 years, or 17.9 aboard. Glasses come at 52.
  tab = home_from(:tau_ceti, [500], none)
  expect tab.texts(css(".scene text")) == ["Yuki, 54", "Mira, 11", "Ned, 9", "Wren, 54", "You, 42"]
  expect tab.count(css(".the-twin .glasses")) > 0 and tab.count(css(".the-pilot .glasses")) == 0
  expect tab.has_text(css(".summary"), "You found life at Tau Ceti.")
  expect tab.count(css(".sea-wall")) == 1 and tab.count(css(".fate")) == 0
}

test "a twin who has had no letters for years isn't moved by one" {
  tab = home_from(:gliese, [5000], no(:operation))
  expect tab.has_text(css(".welcome"), "Wren offers a handshake")
  expect tab.is_visible("You argued, and lost.") and tab.count(css(".headstone")) == 0
}

test "a twin who's been kept close takes the same bad advice, and dies of it" {
  tab = home_from(:gliese, [1000, 2000, 3000, 4000, 5000], no(:operation))

  // This twin's stamina is 72, and 17 points of health are left at 76, which lasts until that
  // April.
  expect tab.texts(css(".headstone text")) == ["Wren", "2175–2251"]
  expect tab.texts(css(".fate")) == ["Without your letters, Wren would still be alive."]
  expect tab.texts(css(".clock .figure")) == ["You, 55", "Wren died at 76"]

  // The last matter would have been settled in 2252.
  expect tab.count(css(".choices li")) == 8
}

test "the pilot can think better of leaving again, or leave and come back to a second reunion" {
  tab = home_from(:barnard, [500], none)
  tab.click("Set out again")
  tab.click("Stay home")
  expect tab.is_visible("Home, in 2214")
  tab.click("Set out again")
  tab.click("Fly to Proxima")
  finish_voyage(tab)
  travel(tab, :sun)
  tab.reload()
  expect tab.texts(css(".scene .name")) == ["Wren, 50", "You, 40"]
}

test "the reunion fits a phone, and opens on the drawing" {
  set_time_limit(120s)
  tab = home_from(:barnard, [500], none)
  tab.resize(360, 420)
  tab.reload()
  wait(100ms)
  expect not tab.overflows_horizontally(css("html"))
  expect tab.bounding_box(css(".scene")).y > 0.0
}

fn expect_in_picture(tab: BrowserTab, target: Str) {
  frame = tab.bounding_box(css(".reunion"))
  for box in tab.bounding_boxes(target) {
    expect frame.x <= box.x and box.x + box.width <= frame.x + frame.width
  }
}

test "a phone shows the twin's children" {
  set_time_limit(120s)
  tab = home_from(:tau_ceti, [], none)
  tab.resize(360, 800)
  expect_in_picture(tab, css(".kin"))
}

test "at any width, the drawing fills its frame and has everyone in it" {
  set_time_limit(120s)

  // These have the twins alone, the dog, the whole family, and the family at the grave.
  tab = open_caught_up(home_on(each(2, 5000, 20_000, 22_000)))
  for width in [320, 390, 600, 880, 1280] {
    tab.resize(width, 800)
    expect_in_picture(tab, css(".scene :is(text, .face, .cane, .dog, .headstone)"))
    (frame, scene) = (tab.bounding_box(css(".reunion")), tab.bounding_box(css(".scene")))
    expect scene.x.round() <= frame.x and frame.x + frame.width <= (scene.x + scene.width).round()
    expect not tab.overflows_horizontally(css("html"))
  }
}

test "the page gives no sign of the twin's death until the news has reached the ship" {
  // Left alone, this twin dies on day 21,718. The letter that says so leaves in 2260, and takes six
  // years to get to Barnard's Star.
  orders: List<Order> = [Order { day: 0, deed: :set_course(:barnard, 999) }]
  logbook = Logbook { seed: 1, orders, day: 23_500 }
  tab = open_caught_up(logbook)
  expect tab.texts(css(".clock.twin .figure")) == ["Wren, 89"]
  tab.click("Chart")
  expect tab.texts(css(".chart .age")).last() == "age 85"
  tab.click("Mailbag")
  tab.click("Next page")
  expect tab.texts(css(".subject")).reversed()[..3] == ["Sealed", "Sealed", "Sealed"]
  tab.click("Write home")
  expect tab.has_text(css(".arrival"), "when Wren is 95.") and not tab.screen().contains("died")
  tab.click("Not now")
  tab.type("Speed", "7")
  tab.type("Destination", "sun")
  tab.click("Fly home")
  tab.click("Skip ahead")
  expect tab.has_text(css(".paper"), "Wren died in 2259, aged 84")
  expect tab.texts(css(".clock.twin .figure")) == ["Wren died at 84"]
  finish_voyage(tab)
  expect tab.texts(css(".wide-only .age")).last() == "age 75"
}

// A game that's home on this day. An odd day takes a first hop of three days.
fn home_on(day: Size) -> Logbook {
  var logbook = Logbook { seed: 1, day }
  start = if day % 2 == 1 { 3 } else { 0 }
  if start > 0 {
    logbook.orders.push(Order { day: 0, deed: :set_course(:chara, 900) })
    logbook.orders.push(Order { day: 1, deed: :set_course(:sun, 500) })
  }

  logbook.orders.push(Order { day: start, deed: :set_course(:chara, 500) })
  logbook.orders.push(Order { day: (start + day) / 2, deed: :set_course(:sun, 500) })
  logbook
}

test "on the eve of a decision, the reunion doesn't say that a letter could count" {
  // The boatyard is settled on day 3,285.
  tab = open_caught_up(home_on(3284))
  expect tab.texts(css(".choices span"))[..2]
    == ["It’s too late for a letter.", "A letter could still count."]
}

test "the reunion says that a letter could count just if the quickest one would" {
  matter = each(Matter.workshop, Matter.child)
  logbook = home_on(Life(1).dilemma(matter).closes - each(1..=4))
  tab = open_caught_up(logbook)

  var game = logbook.replay().game
  game.set_course(:proxima, 500)
  game.pass_day()
  game.write(no(matter), "")
  game.set_course(:sun, 999)
  game.pass_day()
  twin = game.meet_twin() else panic("the ship is home")
  expect tab.has_text(css(".choices li", showing: topic(matter)), "A letter could still count.")
    == (twin.readings[0].verdict is not :too_late(_))
}

test "what's handed over on the quay isn't in the next letter too" {
  tab = open_caught_up(home_on(2))
  handed = tab.texts(css(".paragraph"))
  for button in ["Set out again", "Fly to Proxima", "Skip ahead"] { tab.click(button) }
  posted = tab.texts(css(".paragraph"))
  expect not handed.is_empty() and not posted.is_empty()
  expect posted.filter(text => handed.has(text)) == []
}

test "a partner who outlives the twin stands nearest the headstone, on a phone too" {
  set_time_limit(120s)
  tab = open_caught_up(round_trips(4, [(:chara, 900)]))
  expect tab.is_visible("Home, in 2261")
  expect tab.texts(css(".clock .figure")) == ["You, 51", "Remy died at 80"]
  expect tab.texts(css(".kin")) == ["Yuki, 86", "Mira, 42", "Pip, 40"]
  expect not tab.screen().contains("outlived")

  expect_in_line_at_the_grave(tab, 390)
}

fn expect_in_line_at_the_grave(tab: BrowserTab, width: Int) {
  tab.resize(width, 800)
  expect_in_picture(tab, css(".scene :is(text, .face, .cane, .headstone)"))
  line = tab.bounding_boxes(css(".headstone")) + tab.bounding_boxes(css(".kin"))
  for i in 1..line.size { expect line[i - 1].x + line[i - 1].width < line[i].x }
}

test "the largest family, with the longest name, fits at the grave" {
  set_time_limit(120s)
  tab = open_caught_up(round_trips(88, [(:chara, 900)]))
  expect tab.count(css(".kin")) == 4 and tab.texts(css(".kin"))[0] == "Marguerite, 86"
  for width in [320, 390, 600, 1280] { expect_in_line_at_the_grave(tab, width) }
}

test "a partner who has died since is spoken of, and one who died first isn't" {
  (seed, said): (Size, List<Text>) = each((4, ["Yuki outlived Remy and has since died."]), (1, []))
  tab = open_caught_up(round_trips(seed, [(:chara, 700)]))
  expect tab.is_visible("Home, in 2278") and tab.count(css(".kin"), showing: "Yuki") == 0
  expect tab.texts(css(".outlived")) == said
}

test "the reunion lists every card and its fate" {
  tab = open_caught_up(trip_with_cards(1, :tau_ceti, 500, [
    :sealed(:illness), :sealed(:loss), :sealed(:joy), :sealed(:loss),
  ]))
  expect tab.texts(css(".cards strong")) == [
    "Open when you’re ill",
    "Open when you’ve lost someone",
    "Open when there’s joy",
    "Open when you’ve lost someone",
  ]
  expect tab.texts(css(".cards span")) == [
    "Opened early in 2206 to make room, and added nothing",
    "Opened for Mom’s death in 2211, and added 8 points of company",
    "Opened for the wedding in 2212, and added 8 points of company",
    "Opened for Lorentz’s death in 2221, and added 0 points of company, which stops at 100",
  ]
}

test "the reunion has answers too, and the cards that were never opened" {
  letters = [
    card_on(210, :sealed(:loss)),
    card_on(day_of_letter(:chara, 900, 10), :answer(:mom_dies)),
    card_on(day_of_letter(:chara, 900, 11), :answer(:flood)),
    card_on(22_000, :sealed(:joy)),
  ]
  tab = open_caught_up(trip_with(1, :chara, 900, letters))
  expect tab.texts(css(".cards li > *"))[3..] == [
    "Sent in 2235",
    "About Mom’s death",
    "Opened in 2258, and added nothing, as a sealed card had been opened for it",
    "Sent in 2236",
    "About the flood",
    "Opened in 2258, and added 2 points of money",
    "Sent in 2260",
    "Open when there’s joy",
    "Left sealed, as it came after the death",
  ]
}

test "the reunion credits a longer life to letters that had only cards" {
  tab = open_caught_up(trip_with_cards(1, :chara, 900, [:sealed(:illness), :sealed(:illness)]))
  expect tab.is_visible("Home, in 2261") and tab.texts(css(".scene .name"))[0] == "Wren, 86"
  expect tab.texts(css(".fate")) == ["Without your letters, Wren would have died in 2259."]
}

test "a decision that a card changed isn't put down to advice" {
  set_time_limit(120s)
  (seed, letter, credit): (Size, Order, Text) = each(
    (8, card_on(210, :sealed(:loss)), "It followed from your cards."),
    (
      1,
      card_on(210, :sealed(:loss), advice: yes(:workshop)),
      "It followed from your earlier letters.",
    ),
    (
      13,
      Order { day: 210, deed: :write(yes(:workshop), "") },
      "It followed from your earlier advice.",
    ),
  )
  tab = open_caught_up(trip_with(seed, :chara, 900, [letter]))
  credits = tab.texts(css(".changed span")).filter(it => it != "Your letter decided it.")
  expect not credits.is_empty() and credits.all(it => it == credit)
}

test "a pilot who's too old for another star can only fly home, and stays there" {
  set_time_limit(120s)
  tab = open_game()
  travel(tab, :chara, notch: 0)
  tab.type("Destination", "ross")
  expect tab.is_visible("You’ll be 101") and tab.is_disabled("Fly to Ross 128")
  expect tab.is_visible("You have to reach a star by the age of 85.")

  travel(tab, :sun, notch: 4)
  expect tab.is_visible("Home, in 2285") and not tab.is_visible("Set out again")
  expect tab.texts(css(".scene .name.pilot")) == ["You, 85"]
  expect tab.texts(css(".welcome"))
    == ["Wren died in 2259, aged 84, and asked to be buried where the ships come in."]
}

test "a slow pilot who answers every letter comes home to a close twin of much the same age" {
  tab = open_caught_up(trip_with_replies(:proxima, 500))
  expect tab.is_visible("Home, in 2216")
  expect tab.texts(css(".scene .name")) == ["Wren, 41", "You, 39"]
  expect tab.texts(css(".welcome")) == [
    "Wren is through the barrier before the ladder is down. “All that way, and you’ve aged nearly as much as I have.”",
  ]
}

test "the fastest pilot comes home to a twin of 80, and to the pear tree in the letter" {
  tab = open_caught_up(round_trips(1, [(:chara, 999)]))
  expect tab.is_visible("Home, in 2255")
  expect tab.texts(css(".scene .name")) == ["Wren, 80", "You, 27"]
  expect tab.texts(css(".welcome"))[0].ends_with("“So that’s where I left my face.”")
  expect tab.has_text(css(".account .paper"), "I’ve planted a pear tree.")
  expect tab.count(css(".scene .pear-tree")) == 1
}

test "early advice is in mind at one reunion and agreed with at the next, unless it's too early" {
  set_time_limit(120s)
  tab = open_game()
  set_off(tab, :proxima)
  for advice in ["Get married", "Take the big job"] {
    for button in ["Skip ahead", "Write back"] { tab.click(button) }
    tab.click(css("#fold"))
    for button in [advice, "Send", "Put it away"] { tab.click(button) }
  }

  finish_voyage(tab)
  travel(tab, :sun)
  expect tab.is_visible("Home, in 2210")
  expect tab.texts(css(".welcome"))[0]
    .starts_with("Wren studies you for a moment, and then takes your hand.")
  marriage = css(".choices li", showing: "Marriage")
  expect tab.has_text(marriage, "Still deciding")
    and tab.has_text(marriage, "Your advice is in mind.")
  expect tab.texts(css(".subject.pilot"))
    == ["“Get married” · saved for later", "“Take the big job” · too early"]

  tab.click("Set out again")
  travel(tab, :tau_ceti)
  travel(tab, :sun)
  expect tab.is_visible("Home, in 2240") and tab.has_text(marriage, "You agreed.")
  expect tab.has_text(css(".choices li", showing: "Ambition"), "You wrote too early.")
}
