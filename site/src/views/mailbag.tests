import json
import random
import test_tabs { BrowserTab, css }
import ../helpers/eridani {
  correspond_to_eridani, days_to_eridani, light_days_from_home, pilots_days, should_cross,
  twins_days,
}
import ../helpers/logbooks {
  as_of, card_on, day_of_letter, round_trips, trip_with, trip_with_cards,
}
import ../helpers/page { finish_voyage, is_inside, open_caught_up, open_game, write_from_barnard }
import ../rules/logbook { Logbook, Order }
import ../rules/ship { Speed }
import ../rules/stars { Star }

with test_tabs

test "the mailbag starts empty" {
  tab = open_game()
  tab.click("Mailbag")
  expect tab.is_visible("Nobody has written yet.")
}

test "every letter is listed once, as delivered or still traveling" {
  tab = write_from_barnard()
  tab.click("Mailbag")
  expect tab.texts(css(".tally")) == ["3 letters delivered · 5 still traveling"]
  expect tab.texts(css(".subject"))[..4] == [
    "Asks about the boatyard",
    "People keep calling me by your…",
    "I made a whole cake for…",
    "Sealed",
  ]
  expect tab.texts(css(".sent")).join(" ") == "2200 2200 2201 2202 2203 2204 2206 2207"

  // The voyage is rounded up to whole days, so the third arrives on day 1,823, just before 2205.
  expect tab.texts(css(".arrived")).join(", ") == "2200, 2201, 2204" + ", Still traveling".repeat(5)
}

test "sorted by arrival, the letters that are still traveling come last, and then first" {
  tab = write_from_barnard()
  tab.click("Mailbag")
  traveling = List<Text>.filled(5, "Still traveling")
  tab.click("Arrived")
  expect tab.texts(css(".arrived")) == ["2200", "2201", "2204"] + traveling
  tab.click("Arrived")
  expect tab.texts(css(".arrived")) == traveling + ["2204", "2201", "2200"]
}

test "a letter can be read again, but not while it's on its way" {
  tab = write_from_barnard()
  tab.click("Mailbag")
  tab.click("Asks about the boatyard")
  expect tab.has_text(css("dialog .question"), "build boats?")
  tab.click("Close")
  tab.click(css("tbody tr:nth-child(5) .subject"))
  expect tab.texts(css("dialog .paper"))
    == ["This letter left Earth in 2203, and is still traveling."]
}

test "the pilot learns that advice was too late only when word of that comes back" {
  tab = write_from_barnard()
  tab.click("Mailbag")

  // It arrives in 2213, and the answer leaves in 2214, which is the eighth letter from now.
  for _ in 0..8 {
    expect tab.texts(css(".subject.pilot")) == ["“Stay single”"]
    tab.click("Wait for a letter")
    finish_voyage(tab)
  }

  expect tab.texts(css(".subject.pilot")) == ["“Stay single” · too late"]
  expect tab.texts(css("tr:has(.pilot) .crossed button")).join(" ")
    == "2202 2203 2204 2206 2208 2210 2212"
  expect tab.texts(css("tr:has(.twin) .crossed button")) == List.filled(7, "2207")
  tab.click(css("tr:has(.pilot) .crossed button", text: "2212"))
  expect tab.has_text(css("dialog .twin"), "Yuki and I got married.")
  expect tab.has_text(css("dialog .pilot"), "Sent in 2207 · arrived in 2213")
}

fn on_both_pages(tab: BrowserTab, selector: Str) -> List<Text> {
  first = tab.texts(css(selector))
  tab.click("Next page")
  second = tab.texts(css(selector))
  tab.click("Previous page")
  first + second
}

fn year(day: Int) -> Text { "{2200 + day / 365}" }

test "a long correspondence is listed in full, with each letter's fate and all that it crossed" {
  set_time_limit(120s)
  tab = correspond_to_eridani()
  expect tab.texts(css(".tally")) == ["38 letters delivered · 0 still traveling"]

  // The last is handed over on the quay.
  expect on_both_pages(tab, "tr:has(.twin) .sent") == (twins_days + [2 * days_to_eridani]).map(year)
  expect on_both_pages(tab, "tr:has(.pilot) .sent") == pilots_days.map(year)
  expect on_both_pages(tab, "tr:has(.pilot) .arrived")
    == pilots_days.map(day => year(day + light_days_from_home(day)))
  expect on_both_pages(tab, ".subject.pilot") == [
    "“Open the boatyard” · doubted",
    "“Get married” · too late",
    "“Have a child” · too late",
    "“Sell the old house” · too late",
    "“Take the big job” · too late",
    "“Have the operation” · too late",
    "“Retire early” · too late",
    "“Apologize first” · too late",
    "“Let someone look after you” · doubted",
  ]
  expect on_both_pages(tab, "tr:has(.twin) .crossed button")
    == twins_days.flat_map(day => pilots_days.filter(other => should_cross(day, other)).map(year))
  expect on_both_pages(tab, "tr:has(.pilot) .crossed button")
    == pilots_days.flat_map(day => twins_days.filter(other => should_cross(other, day)).map(year))
}

test "at a far star, most of the mail is still traveling, and no verdict has come back" {
  // The ship is 7,190 light-days out, so it has the letters of the first 1,797 days.
  tab = correspond_to_eridani(until: days_to_eridani)
  expect tab.texts(css(".tally")) == ["8 letters delivered · 13 still traveling"]
  expect (tab.count(css(".twin .envelope")), tab.count(css(".pilot .envelope"))) == (10, 3)
  tab.click("Chart")
  expect (tab.count(css(".twin.traveling")), tab.count(css(".pilot.traveling"))) == (10, 3)
  tab.click("Mailbag")
  expect tab.texts(css("tr:has(.twin) .arrived")).join(", ")
    == "2200, 2201, 2205, 2210, 2215, 2220" + ", Still traveling".repeat(10)
  expect tab.texts(css("tr:has(.pilot) .arrived")).join(", ")
    == "2204, 2214" + ", Still traveling".repeat(3)
  expect tab.texts(css(".subject.twin"))[6..] == List.filled(10, "Sealed")
  expect tab.texts(css(".subject.pilot"))[..2] == ["“Open the boatyard”", "“Get married”"]
}

const quay_subject = "The pneumonia · Ned’s birth · Asks about ambition"

test "the quay letter is in the mailbag, and can be read again after setting out" {
  tab = open_caught_up(round_trips(1, [(:barnard, 600)]))
  on_the_quay = tab.texts(css(".paper"))
  expect tab.texts(css(".tally")) == ["14 letters delivered · 0 still traveling"]
  expect tab.texts(css("tbody tr:last-child :is(.subject, .sent, .arrived, .by-hand)"))
    == [quay_subject, "Handed over", "2219", "2219"]

  tab.click("Set out again")
  tab.click("Fly to Proxima")
  tab.reload()
  expect tab.count(css(".envelope")) == 0
  tab.click("Mailbag")
  tab.click(quay_subject)
  expect tab.texts(css("dialog .paper")) == on_the_quay
  for words in ["a sea wall", "I had pneumonia", "This is Ned."] {
    expect tab.has_text(css("dialog .paper"), words)
  }
}

test "a second homecoming adds a quay letter only if there is one, and the chart has neither" {
  (speed, by_post, by_hand): (Speed, Int, List<Text>) = each(
    (900, 18, [quay_subject, "2219", "I’ve taken to swimming in the…", "2229"]),
    (800, 19, [quay_subject, "2219"]),
  )
  tab = open_caught_up(round_trips(1, [(:barnard, 600), (:proxima, speed)]))
  expect tab.texts(css(".tally")) == ["20 letters delivered · 0 still traveling"]
  expect tab.texts(css("tr:has(.by-hand) :is(.subject, .sent)")) == by_hand
  expect tab.count(css(".wide-only .beam")) == by_post and tab.count(css(".crossing")) == 0
}

// Opens each letter from home in the mailbag, and returns its words.
fn reread_all(tab: BrowserTab) -> List<Text> {
  var papers = List<Text>()
  loop {
    for row in 1..=tab.count(css("tbody tr")) {
      subject = css("tbody tr:nth-child({row}) .subject.twin")
      if tab.count(subject) == 0 { continue }
      tab.click(subject)
      papers += tab.texts(css("dialog .paper"))
      tab.press("escape")
    }

    if not tab.is_enabled("Next page") { return papers }
    tab.click("Next page")
  }
}

// Each trip heads for a star for this many days, writes a letter, and takes as long to come home.
fn expect_every_letter_kept(seed: Size, trips: [(Star, Int)]) {
  tab = open_game()
  var logbook = Logbook { seed }, given = List<Text>()
  for (star, days_out) in trips {
    turn = logbook.day + days_out
    logbook.orders.push(Order { day: logbook.day, deed: :set_course(star, 500) })
    logbook.orders.push(Order { day: turn, deed: :write(none, "") })
    logbook.orders.push(Order { day: turn, deed: :set_course(:sun, 500) })
    logbook = Logbook { ..logbook, day: 999_999 }.replay().logbook
    tab.store(:local, "logbook", json.encode(logbook))
    while tab.count(css(".desk .paper")) > 0 {
      given += tab.texts(css(".paper"))
      tab.click("Put it away")
      logbook.letters_read += 1
    }

    given += tab.texts(css(".paper"))
  }

  expect logbook.orders.size == 3 * trips.size
  expect tab.count(css("tr:has(.by-hand) .crossed button")) == 0
  expect reread_all(tab) == given
  expect tab.texts(css(".tally"))
    == ["{given.size + trips.size} letters delivered · 0 still traveling"]
}

test "the mailbag has just the letters that the pilot was given, in order and word for word" {
  set_time_limit(120s)
  seed = each(0..8)
  var rng = random.new(seed)
  expect_every_letter_kept(seed, List.filled_by(3, _ => (Star.proxima, 1 + rng.below(3.pow(seed)))))
}

test "no letter is lost or doubled by a homecoming on a letter day, or after a death" {
  set_time_limit(120s)

  // Home writes on days 120, 730 and 21,900, and this twin dies on day 21,718.
  trips: List<(Star, Int)> =
    each([(:proxima, 60), (:proxima, 305)], [(:chara, 10_900), (:proxima, 10), (:proxima, 100)])
  expect_every_letter_kept(1, trips)
}

test "after a death, a quay letter's subject says what's in it" {
  var logbook = round_trips(1, [(:chara, 900)])
  logbook.orders.push(Order { day: logbook.day, deed: :set_course(:proxima, 500) })
  logbook.orders.push(Order { day: logbook.day + 1, deed: :write(none, "") })
  logbook.orders.push(Order { day: logbook.day + 1, deed: :set_course(:sun, 999) })
  tab = open_caught_up(Logbook { ..logbook, day: logbook.day + 2 })
  expect tab.texts(css(".paragraph"))
    == ["A letter from you came in 2261, too late for Wren. We’ve left it sealed."]
  tab.click("Next page")
  expect tab.texts(css("tr:has(.by-hand) .subject")) == ["A reply"]
}

test "late advice is already done if it agrees, and too late either way" {
  (advice, reply) = each(
    ("Get married", "It’s already done, and just that way. You do know me."),
    ("Stay single", "Oh, my dear. That was already settled, and I won’t reopen it."),
  )
  tab = write_from_barnard(advice: advice)
  tab.click("Fly home")
  finish_voyage(tab)
  expect tab.texts(css(".subject.pilot")) == ["“{advice}” · too late"]
  expect tab.texts(css(".tally")) == ["12 letters delivered · 0 still traveling"]
  expect tab.count(css(".wide-only .crossing")) == 7
    and tab.is_visible("Your advice came too late.")
  tab.click(css("tbody tr:last-child .subject"))
  expect tab.has_text(css("dialog .postmark"), "Sent in 2214")
  expect tab.texts(css("dialog .reply"))[0].ends_with("“{advice},” you say. {reply}")
}

fn cards_in_mailbag(logbook: Logbook, day: Size) -> List<Text> {
  tab = open_caught_up(as_of(logbook, day))
  tab.click("Mailbag")
  cards = tab.texts(css("tr:has(.pilot) :is(.cover, .card-fate)"))
  tab.close()
  cards
}

test "a card shares its letter's row, which gives its fate only as far as the pilot has heard" {
  set_time_limit(120s)
  (put_away, opened) = (day_of_letter(:tau_ceti, 800, 3), day_of_letter(:tau_ceti, 800, 10))
  expect (year(put_away), year(opened)) == ("2205", "2219")
  trip = trip_with(1, :tau_ceti, 800, [card_on(105, :sealed(:loss), line: "I’m here")])
  cover: Text = "Card: Open when you’ve lost someone"
  expect cards_in_mailbag(trip, put_away - 1) == [cover]
  expect cards_in_mailbag(trip, put_away) == [cover, "In the drawer"]
  expect cards_in_mailbag(trip, opened - 1) == [cover, "In the drawer"]
  expect cards_in_mailbag(trip, opened)
    == [cover, "Opened for Mom’s death in 2211, and added 8 points of company"]
}

test "a card is in the drawer until the letter about the death comes" {
  set_time_limit(120s)

  // This is the letter of 2256.
  told = day_of_letter(:chara, 900, 32)
  trip = trip_with_cards(4, :chara, 900, [:sealed(:hard_times)])
  expect year(told) == "2258"
  expect cards_in_mailbag(trip, told - 1)[1] == "In the drawer"
  expect cards_in_mailbag(trip, told)[1] == "Left sealed in the drawer"
}

test "a subject with a lot of big news isn't cut off" {
  set_time_limit(120s)
  tab = open_caught_up(as_of(round_trips(1, [(:tau_ceti, 800)]), day_of_letter(:tau_ceti, 800, 10)))
  tab.click("Mailbag")
  for width in [390, 1000, 1280] {
    tab.resize(width, 800)
    expect is_inside(
      tab.bounding_box(css(".subject", showing: "Mom’s death")),
      tab.bounding_box(css("tbody tr > :first-child", showing: "Mom’s death")),
    )
  }
}
