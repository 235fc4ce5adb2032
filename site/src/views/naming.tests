import test_tabs { BrowserTab, css, open_tab, wait }
import ../helpers/logbooks { as_of, round_trips }
import ../helpers/page {
  Seen, finish_voyage, is_inside, launch_as, open_caught_up, open_game, open_saved, stored_logbook,
}
import ../rules/logbook { Logbook, Order }
import ../rules/stars { Star }

with test_tabs

fn top(tab: BrowserTab) -> Text { tab.texts(css(".clock.pilot .figure"))[0] }

// How each year's letter from home begins.
fn greetings_in(letters: [Seen]) -> Map<Text, Text> {
  Map.of(letters, it => (it.year, it.greeting))
}

fn greetings_there_and_back(tab: BrowserTab) -> Map<Text, Text> {
  outbound = finish_voyage(tab)
  tab.click("Fly home")
  greetings_in(outbound + finish_voyage(tab))
}

test "a name from launch day is at the top, in the first letter and under the reply" {
  (typed, name) = each((" Sam ", "Sam"), ("<b>Zoë</b>", "<b>Zoë</b>"))
  tab = launch_as(typed, :barnard)
  expect top(tab) == "{name}, 25"
  tab.click("Skip ahead")
  expect tab.texts(css(".greeting")) == ["Dear {name},"] and tab.count(css("b")) == 0
  tab.click("Write back")
  expect tab.texts(css(".draft .signature")) == ["{name}, your slower twin"]
}

test "the greetings cool on the way to Barnard's Star and back, and the reunion has the name" {
  set_time_limit(120s)
  tab = launch_as("Sam", :barnard)
  greetings = greetings_there_and_back(tab)
  expect greetings["2208"] == "Dear Sam," and greetings["2210"] == "Sam,"
  expect tab.is_visible("Home, in 2214")
  expect tab.texts(css(".scene .name")) == ["Wren, 39", "Sam, 33"]
}

test "a twin who has drifted far enough drops the name, and the family takes it up" {
  set_time_limit(120s)
  greetings = greetings_there_and_back(launch_as("Sam", :chara, notch: 4))
  expect ["2218", "2220", "2260"].map(year => greetings[year])
    == ["Sam,", "To the pilot,", "Dear Sam,"]
}

test "a twin who's kept close calls the pilot dearest, and the mailbag still says You" {
  tab = launch_as("Sam", :tau_ceti, notch: 0)
  for _ in 0..3 {
    for button in ["Skip ahead", "Write back", "Send", "Put it away"] { tab.click(button) }
  }

  greetings = greetings_in(finish_voyage(tab))
  expect greetings["2202"] == "Dear Sam," and greetings["2203"] == "My dearest Sam,"
  tab.click("Mailbag")
  expect tab.count(css("td", text: "You")) == 3
}

test "a name outlasts a reload and a new twin, and spaces clear it" {
  tab = open_game()
  tab.type("Your name", "Sam")
  tab.type("Your name", "Kit")
  tab.reload()
  expect top(tab) == "Kit, 25" and tab.is_disabled("Try this life again")
  tab.click("New twin")
  expect top(tab) == "Kit, 25" and tab.value("Your name") == "Kit"
  tab.type("Your name", "   ")
  tab.click("Fly to Proxima")
  expect top(tab) == "You, 25"
  tab.click("Skip ahead")
  expect tab.texts(css(".greeting")) == ["Dear Slowpoke,"]
}

test "a zero-width space is no name, whether it's typed or was saved" {
  orders: List<Order> = [
    Order { day: 0, deed: :rename("\u{200b}") },
    Order { day: 0, deed: :set_course(:barnard, 800) },
  ]
  is_saved = each(false, true)
  tab = if is_saved {
    open_saved(Logbook { seed: 1, orders })
  } else {
    launch_as("\u{200b}", :barnard)
  }

  expect top(tab) == "You, 25" and tab.count(css(".mended")) == 0
  if is_saved { tab.click("Fly on") }
  tab.click("Skip ahead")
  expect tab.texts(css(".greeting")) == ["Dear Slowpoke,"]
}

test "an emoji with a joiner in it is kept whole" {
  astronaut = "\u{1f469}\u{200d}\u{1f680}"
  tab = launch_as(astronaut, :barnard)
  tab.reload()
  expect top(tab) == "{astronaut}, 25"
}

test "the field takes spaces as they're typed, and stops at twenty characters" {
  (typed, held, name) = each(
    (" Mary Ann ", " Mary Ann ", "Mary Ann"),
    ("  Bartholomew Fletcher", "  Bartholomew Fletcher", "Bartholomew Fletcher"),
    ("Bartholomew Fletchers", "Bartholomew Fletcher", "Bartholomew Fletcher"),
    ("Wolfeschlegelsteinh Jr", "Wolfeschlegelsteinh ", "Wolfeschlegelsteinh"),
  )
  tab = open_game()
  tab.type("Your name", typed)
  expect tab.value("Your name") == held and top(tab) == "{name}, 25"
  expect stored_logbook(tab).orders == [Order { day: 0, deed: :rename(name) }]
}

test "two tabs that take turns at the field have the same name" {
  tab = open_game()
  other = open_tab("/")
  for (writer, name) in [(tab, "Sam"), (other, "Kit"), (tab, "")] {
    writer.type("Your name", name)
    expect tab.value("Your name") == name and other.value("Your name") == name
    expect top(tab) == top(other)
  }
}

test "starting over keeps the name, and the twin knows it" {
  tab = launch_as("Sam", :barnard)
  finish_voyage(tab)
  tab.click(each("Try this life again", "New twin"))
  tab.click("Start over")
  tab.reload()
  expect tab.value("Your name") == "Sam"
  for button in ["Fly to Proxima", "Skip ahead"] { tab.click(button) }
  expect tab.texts(css(".greeting")) == ["Dear Sam,"]
}

fn rename_to(tab: BrowserTab, name: Str) {
  tab.click("Change your name")
  tab.type(css("dialog input"), name)
  tab.press("enter")
}

test "the portrait stops the ship, and a name changes only if it's saved" {
  tab = launch_as("Sam", :barnard)
  other = open_tab("/")
  tab.click("Change your name")
  wait(5s)
  expect tab.is_focused("Your name") and tab.value("Your name") == "Sam"
  expect tab.has_text(css(".who-hears"), "Wren won’t know until your next letter arrives")
  tab.type("Your name", "Kit")
  tab.click("Cancel")
  expect top(tab) == "Sam, 25" and tab.is_focused("Fly on")
  rename_to(tab, "Kit")
  expect top(tab) == "Kit, 25" and top(other) == "Kit, 25" and tab.count(css("dialog")) == 0
  rename_to(other, "")
  tab.reload()
  expect top(tab) == "You, 25"
}

test "on launch day, the field follows a name that's changed from the portrait" {
  tab = open_game()
  tab.type("Your name", "Sam")
  rename_to(tab, "Kit")
  expect tab.value("Your name") == "Kit"
}

test "a new name isn't in the letters from home until a letter has taken it there" {
  tab = launch_as("Sam", :barnard)
  tab.click("Skip ahead")
  rename_to(tab, "Kit")
  expect tab.texts(css(".greeting")) == ["Dear Sam,"]
  for button in ["Write back", "Send"] { tab.click(button) }
  rename_to(tab, "Max")
  tab.reload()

  // The letter that's signed Kit arrives on day 189, after the twin has written on day 120.
  for greeting in ["Dear Sam,", "Dear Kit,"] {
    for button in ["Put it away", "Skip ahead"] { tab.click(button) }
    expect tab.texts(css(".greeting")) == ["{greeting}"]
  }

  tab.click("Mailbag")
  tab.click("A greeting")
  expect tab.texts(css("dialog .signature")) == ["Kit, your slower twin"]
  tab.press("escape")
  tab.click("Asks about the boatyard")
  expect tab.texts(css("dialog .greeting")) == ["Dear Sam,"]
}

test "a name that's taken at home is in the drawing and the next letter, but not the one on the quay" {
  set_time_limit(120s)
  tab = open_caught_up(round_trips(1, [(:proxima, 900)]))
  tab.click("Change your name")
  expect tab.has_text(css(".who-hears"), "Wren will know at once.")
  tab.type("Your name", "Sam")
  tab.click("Save")
  expect tab.texts(css(".scene .name")) == ["Wren, 34", "Sam, 29"]
  expect tab.texts(css(".greeting")) == ["Dear twin,"]
  for button in ["Set out again", "Fly to Proxima", "Skip ahead"] { tab.click(button) }
  expect tab.texts(css(".greeting")) == ["Sam,"]
}

test "who will hear of a new name gives no sign of a death until the news has come" {
  // This twin dies on day 21,718, and word of it meets the ship on day 22,094.
  (day, said): (Size, Text) = each(
    (22_000, "Wren won’t know until your next letter arrives, or you do."),
    (22_200, "The family won’t know until you’re home."),
  )
  tab = open_caught_up(as_of(round_trips(1, [(:chara, 900)]), day))
  tab.click("Change your name")
  expect tab.has_text(css(".who-hears"), said)
}

fn expect_room_for_names(tab: BrowserTab) {
  expect not tab.overflows_horizontally(css("html"))
  name = tab.bounding_box(css(".clock.pilot bdi"))
  expect is_inside(name, tab.bounding_box(css(".page")))
  expect not name.overlaps(tab.bounding_box(css(".clock.twin")))
  expect not tab.overflows_horizontally(css(".clock.pilot .figure"))
  if tab.count(css(".scene")) == 0 { return }

  label = tab.bounding_box(css(".name.pilot"))
  expect is_inside(label, tab.bounding_box(css(".reunion .frame:has(.scene)")))
  for other in tab.bounding_boxes(css(".scene text:not(.pilot)")) {
    expect label.x + label.width + 2.0 < other.x
  }
}

test "twenty W's fit a phone all the way to Barnard's Star and back" {
  set_time_limit(120s)
  tab = open_game()
  tab.resize(390, 800)
  tab.type("Your name", "W".repeat(20))
  expect_room_for_names(tab)
  tab.type("Destination", "barnard")
  for button in ["Fly to Barnard’s Star", "Skip ahead", "Write back"] { tab.click(button) }
  expect not tab.overflows_horizontally(css("dialog"))
  tab.click("Not now")
  while not tab.is_visible("Home, in 2214") {
    expect_room_for_names(tab)
    next = ["Skip ahead", "Put it away"].first_where(label => tab.is_visible(label))
    tab.click(next else "Fly home")
  }

  expect tab.texts(css(".scene .name")) == ["Wren, 39", "{"W".repeat(20)}, 33"]
  expect_room_for_names(tab)
}

test "any name fits at the top and in the drawing, at any width" {
  set_time_limit(120s)

  // These have the twins alone, and the largest family at the grave.
  (seed, star): (Size, Star) = each((1, Star.proxima), (88, Star.chara))
  tab = open_caught_up(round_trips(seed, [(star, 900)]))
  for name in ["W".repeat(20), "Al", "Bartholomew Fletcher", "🚀".repeat(20), "⸻".repeat(20)] {
    rename_to(tab, name)
    for width in [320, 600, 1280] {
      tab.resize(width, 800)
      expect_room_for_names(tab)
    }
  }
}

test "on a phone, a name of ordinary letters keeps to one line" {
  set_time_limit(120s)
  tab = open_game()
  tab.resize(390, 800)
  one_line = tab.bounding_box(css(".clock.pilot .figure")).height
  for name in ["Christopher", "Bartholomew Fletcher"] {
    tab.type("Your name", name)
    expect tab.bounding_box(css(".clock.pilot .figure")).height == one_line
  }
}

test "a character that's wider than a phone doesn't widen the page" {
  set_time_limit(120s)
  tab = open_game()
  tab.resize(390, 800)

  // A font that lacks these accents draws a box for each, and no line can break between them.
  tab.paste("Your name", "Z" + "\u{30d}\u{316}\u{35b}".repeat(40))
  expect top(tab).starts_with("Z") and not tab.overflows_horizontally(css("html"))
  for button in ["Fly to Proxima", "Skip ahead"] { tab.click(button) }
  expect not tab.overflows_horizontally(css("html"))
  tab.click("Write back")
  expect not tab.overflows_horizontally(css("dialog"))
}
