import test_tabs { BrowserTab, css, open_tab, wait }
import ../helpers/logbooks { day_of_letter, round_trips }
import ../helpers/page {
  at_letter, finish_voyage, is_inside, launch_for_barnard, open_caught_up, open_saved,
}
import ../rules/logbook { Logbook, Order }

with test_tabs

fn answer_first_letter() -> BrowserTab {
  tab = launch_for_barnard()
  tab.click("Skip ahead")
  tab.click("Write back")
  tab
}

test "the twin answers a letter only in one that's written after it has arrived" {
  tab = answer_first_letter()
  expect tab.has_text(
    css(".arrival"),
    "This will take 84 days, and arrive in 2200, when Wren is 25.",
  )
  expect tab.texts(css(".matters small"))[0] == "Asked · in time for 2209"
  tab.click("Open the boatyard")
  tab.type("A line of your own", "  Feed my fern. ")
  tab.click("Send")
  expect tab.is_disabled("Sent for today") and tab.count(css(".pilot .envelope")) == 1
  expect tab.is_focused(css("#desk"))

  // It arrives on day 189, between the twin's letters of days 120 and 365.
  tab.click("Put it away")
  tab.click("Skip ahead")
  expect tab.count(css(".reply")) == 0
  tab.click("Put it away")
  tab.click("Skip ahead")
  expect tab.has_text(
    css(".reply"),
    "A letter from you came in 2200. “Open the boatyard,” you say.",
  )
  expect tab.has_text(css(".reply"), "“Feed my fern.”")

  tab.click("Write back")
  expect tab.value("A line of your own") == "" and tab.is_visible("Open the boatyard (sent)")
}

test "from a star, the form goes by when the letter will arrive, and by the news so far" {
  tab = launch_for_barnard()
  finish_voyage(tab)
  tab.click("Write home")
  expect tab.has_text(
    css(".arrival"),
    "This will take 6.0 years, and arrive in 2213, when Wren is 38.",
  )
  expect tab.has_text(css(".paper.pilot"), "Here’s a picture of Barnard’s Star")

  // The twin asked about marriage in 2203, in a letter that's still on its way.
  tab.click("3 far-off matters")
  expect tab.texts(css(".matters small"))[..7] == [
    "Asked · too late for 2209",
    "Likely to be settled by then",
    "Likely to matter by then",
    "Likely to matter by then",
    "Early, but it may keep",
    "Early, but it may keep",
    "Too far off to be remembered",
  ]
}

test "advice can be changed or taken back before it's sent" {
  tab = answer_first_letter()
  tab.click("Open the boatyard")
  tab.click("Stay single")
  expect tab.texts(css("[aria-pressed=true]")) == ["Stay single"]
  expect tab.has_text(css(".paper.pilot"), "Stay single.")
  tab.click("Stay single")
  expect tab.has_text(css(".paper.pilot"), "I have no advice today.")
}

test "writing pauses the flight, and Escape sends nothing and keeps the pilot's words" {
  tab = launch_for_barnard()
  wait(100ms)
  tab.click("Write home")
  clocks = tab.texts(css(".clock small"))
  tab.type("A line of your own", "Half a thought")
  wait(5s)
  tab.press("escape")
  expect tab.texts(css(".clock small")) == clocks and tab.count(css(".pilot .envelope")) == 0
  tab.click("Write home")
  expect tab.value("A line of your own") == "Half a thought"
}

test "a reload keeps the pilot's words" {
  tab = answer_first_letter()
  tab.type("A line of your own", "Half a thought")
  tab.reload()
  tab.click("Write back")
  expect tab.value("A line of your own") == "Half a thought"
}

type Interruption = escape | not_now | reload | closed_tab | play_in_another_tab

test "however writing is interrupted, the whole letter is there to go back to" {
  var tab = answer_first_letter()
  tab.click("Stay single")
  tab.type("A line of your own", "Half a thought")
  letter = tab.texts(css(".draft .paragraph"))
  match Interruption.all[each(0..Interruption.all.size)] {
    :escape => tab.press("escape")
    :not_now => tab.click("Not now")
    :reload => tab.reload()
    :closed_tab => {
      tab.close()
      tab = open_tab("/")
    }
    :play_in_another_tab => {
      other = open_tab("/")
      other.click("Put it away")
      other.click("Skip ahead")
    }
  }

  tab.click("Write back")
  expect tab.texts(css(".draft .paragraph")) == letter
}

test "the next letter is blank once one has been sent, or the game has started over" {
  tab = answer_first_letter()
  tab.click("Stay single")
  tab.type("A line of your own", "Half a thought")
  ending: List<Text> = each(
    ["Send", "Put it away"],
    ["Not now", "Try this life again", "Start over", "Fly to Barnard’s Star"],
  )
  for label in ending { tab.click(label) }
  tab.click("Skip ahead")
  tab.click("Write back")
  expect tab.value("A line of your own") == "" and tab.count(css("[aria-pressed=true]")) == 0
}

test "a line that's only a wide space is left out" {
  tab = answer_first_letter()
  tab.type("A line of your own", "\u{3000}")
  expect tab.count(css(".draft .paragraph")) == 1
}

const first_topics: List<Text> = ["The boatyard", "Marriage", "Children", "The old house"]

test "far-off matters are folded away, except one that's chosen" {
  tab = answer_first_letter()
  expect tab.texts(css(".matters strong")) == first_topics
  tab.click("5 far-off matters")
  expect tab.texts(css(".matters strong"))
    == first_topics + ["Ambition", "The family heart", "Retirement", "Pride", "Old age"]
  tab.click("Retire early")
  clicks: List<Text> = each(["Not now", "Write back"], ["5 far-off matters"])
  for label in clicks { tab.click(label) }
  expect tab.texts(css(".matters strong")) == first_topics + ["Retirement"]
  expect tab.texts(css("[aria-pressed=true]")) == ["Retire early"]

  tab.click("Retire early")
  expect tab.texts(css(".matters strong")) == first_topics and tab.is_focused("5 far-off matters")
}

test "what's folded away goes by the day that the letter will arrive, whoever the twin is" {
  set_time_limit(120s)

  // A letter from Barnard's Star takes 2,176 days. Retirement can be remembered once the twin is
  // past 41, which is on day 5,840, and old age past 52, on day 9,855.
  (arrival, shown) = each((5840, 6), (5841, 7), (9855, 8), (9856, 9))
  orders: List<Order> = [Order { day: 0, deed: :set_course(:barnard, 999) }]
  tab = open_caught_up(Logbook { seed: each(1, 4), orders, day: arrival - 2176 })
  tab.click("Write home")
  expect tab.count(css(".matters li")) == shown and not tab.screen().contains("Too far off")
  expect tab.is_visible(css("#fold")) == (shown < 9)
  if shown < 9 { tab.click(css("#fold")) }
  expect tab.texts(css(".matters small"))[shown..]
    == List.filled(9 - shown, "Too far off to be remembered")
}

test "the question can be read while it's being answered" {
  set_time_limit(120s)
  tab = answer_first_letter()
  expect tab.texts(css("dialog .question")) == tab.texts(css(".desk .question"))
  for width in [1280, 390] {
    tab.resize(width, 800)
    letter = tab.bounding_box(css(".answering"))
    expect is_inside(tab.bounding_box(css("dialog .question", showing: "build boats?")), letter)
    expect is_inside(letter, tab.bounding_box(css("dialog")))
  }
}

test "at any width, a short or a long letter stays in view, and covers no control that's in use" {
  set_time_limit(120s)

  // The first letter has a reply to each of these.
  var orders: List<Order> = [Order { day: 0, deed: :set_course(:barnard, 800) }]
  for day in 1..=each(0, 10) {
    orders.push(Order { day, deed: :write(none, "Feed my fern.") })
  }

  tab = open_saved(Logbook { seed: 1, orders, day: 105 })
  tab.click("Write back")
  expect tab.texts(css("dialog .twin .paragraph")) == tab.texts(css(".desk .paragraph"))
  tab.click("5 far-off matters")
  for (width, height) in [(320, 568), (390, 800), (800, 390), (1000, 700), (1280, 600)] {
    tab.resize(width, height)
    expect not tab.overflows_horizontally(css("dialog"))
    for control in ["Keep your own front door", "Open the boatyard", "A line of your own", "Send"] {
      tab.focus(control)
      (letter, used) = (tab.bounding_box(css(".answering")), tab.bounding_box(control))
      frame = tab.bounding_box(css("dialog"))
      expect is_inside(letter, frame) and is_inside(used, frame) and not used.overlaps(letter)
    }
  }
}

test "with no letter on the desk, the form has only the pilot's own" {
  tab = launch_for_barnard()
  finish_voyage(tab)
  tab.click("Write home")
  expect (tab.count(css("dialog .paper.twin")), tab.count(css("dialog .paper.pilot"))) == (0, 1)
}

test "early advice is pinned over the desk" {
  tab = launch_for_barnard()
  for button in ["Skip ahead", "Write back", "Get married", "Send"] { tab.click(button) }
  for _ in 0..2 {
    tab.click("Put it away")
    tab.click("Skip ahead")
  }

  expect tab.has_text(css(".postmark"), "Sent in 2201")
  expect tab.texts(css(".reply")) == [
    "A letter from you came in 2200. “Get married,” you say. That hasn’t come up yet, but I’ve pinned it over the desk for when it does.",
  ]
}

test "after the death, the pilot can still write, but it's never read, and home sends memories" {
  set_time_limit(120s)

  // This is the letter of 2260.
  tab = at_letter(round_trips(1, [(:chara, 700)]), day_of_letter(:chara, 700, 34))
  expect tab.has_text(css(".postmark"), "Sent in 2260")
  [death, unfinished] = tab.texts(css(".paragraph")) else panic("it has two paragraphs")
  expect death.contains("Wren died in 2259")
  expect unfinished.starts_with("This was on the desk, unfinished:")
    and unfinished.contains("Yuki has died.")

  tab.click("Write back")
  expect tab.texts(css(".arrival"))
    == ["This will take 7.6 years, and arrive in 2275. Wren has died, but you can still write."]
  expect tab.count(css(".matters li")) == 9 and tab.count(css(".matters small")) == 0
  tab.click("A card")
  expect tab.is_visible("A card would never be opened now.")
  tab.click("Send")
  finish_voyage(tab)

  tab.click("Next page")
  expect tab.texts(css(".subject.pilot")) == ["A greeting · never read"]
  years = tab.texts(css("tr:has(.twin) .sent"))
  from = years.find("2262") else panic("home wrote in 2262")
  expect years[from..].join(" ") == "2262 2264 2266 2268 2270 2272 2274 2276 2278"
  expect tab.texts(css(".subject.twin"))[from..] == List.filled(9, "A memory")
}
