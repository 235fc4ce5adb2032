import json
import test_tabs { BrowserTab, css, open_tab }
import ../helpers { finish_voyage, launch_as, open_game }
import ../rules/logbook { Logbook, Order }

with test_tabs

fn top(tab: BrowserTab) -> Text { tab.texts(css(".clock.pilot .figure"))[0] }

// Flies to the end of the voyage, and notes how each year's letter from home begins.
fn read_greetings(tab: BrowserTab, edit greetings: Map<Text, Text>) {
  loop {
    if tab.is_visible("Skip ahead") { tab.click("Skip ahead") }
    if not tab.is_visible("Put it away") { return }
    greetings[tab.texts(css(".postmark"))[0][8..12]] = tab.texts(css(".greeting"))[0]
    tab.click("Put it away")
  }
}

fn greetings_there_and_back(tab: BrowserTab) -> Map<Text, Text> {
  var greetings = Map<Text, Text>()
  read_greetings(tab, edit greetings)
  tab.click("Fly home")
  read_greetings(tab, edit greetings)
  greetings
}

test "a name from launch day is at the top, in the first letter and under the reply" {
  (typed, name) = each((" Sam ", "Sam"), ("<b>Zoë</b>", "<b>Zoë</b>"))
  tab = launch_as(typed, :barnard)
  expect top(tab) == "{name}, 25"
  tab.click("Skip ahead")
  expect tab.texts(css(".greeting")) == ["Dear {name},"] and tab.count(css("b")) == 0
  tab.click("Write back")
  expect tab.texts(css(".draft .signature")) == ["{name}, your slower twin"]
}

test "the greetings cool on the way to Barnard's Star and back, and the reunion has the name" {
  tab = launch_as("Sam", :barnard)
  greetings = greetings_there_and_back(tab)
  expect greetings["2208"] == "Dear Sam," and greetings["2210"] == "Sam,"
  expect tab.is_visible("Home, in 2214")
  expect tab.texts(css(".scene .name")) == ["Wren, 39", "Sam, 33"]
}

test "a twin who has drifted far enough drops the name, and the family takes it up" {
  set_time_limit(120s)
  greetings = greetings_there_and_back(launch_as("Sam", :chara, notch: 4))
  expect ["2218", "2220", "2260"].map(year => greetings[year])
    == ["Sam,", "To the pilot,", "Dear Sam,"]
}

test "a twin who's kept close calls the pilot dearest, and the mailbag still says You" {
  tab = launch_as("Sam", :tau_ceti, notch: 0)
  for _ in 0..3 {
    for button in ["Skip ahead", "Write back", "Send", "Put it away"] { tab.click(button) }
  }

  var greetings = Map<Text, Text>()
  read_greetings(tab, edit greetings)
  expect greetings["2202"] == "Dear Sam," and greetings["2203"] == "My dearest Sam,"
  tab.click("Mailbag")
  expect tab.count(css("td", text: "You")) == 3
}

test "a name outlasts a reload and a new twin, and spaces clear it" {
  tab = open_game()
  tab.type("Your name", "Sam")
  tab.type("Your name", "Kit")
  tab.reload()
  expect top(tab) == "Kit, 25" and tab.is_disabled("Try this life again")
  tab.click("New twin")
  expect top(tab) == "Kit, 25" and tab.value("Your name") == "Kit"
  tab.type("Your name", "   ")
  tab.click("Fly to Proxima")
  expect top(tab) == "You, 25"
  tab.click("Skip ahead")
  expect tab.texts(css(".greeting")) == ["Dear Slowpoke,"]
}

test "the field takes spaces as they're typed, and stops at twenty characters" {
  (typed, held, name) = each(
    (" Mary Ann ", " Mary Ann ", "Mary Ann"),
    ("  Bartholomew Fletcher", "  Bartholomew Fletcher", "Bartholomew Fletcher"),
    ("Bartholomew Fletchers", "Bartholomew Fletcher", "Bartholomew Fletcher"),
    ("Wolfeschlegelsteinh Jr", "Wolfeschlegelsteinh ", "Wolfeschlegelsteinh"),
  )
  tab = open_game()
  tab.type("Your name", typed)
  expect tab.value("Your name") == held and top(tab) == "{name}, 25"
  expect json.decode<Logbook>(tab.stored(:local, "logbook") else "").orders
    == [Order { day: 0, deed: :rename(name) }]
}

test "two tabs that take turns at the field have the same name" {
  tab = open_game()
  other = open_tab("/")
  for (writer, name) in [(tab, "Sam"), (other, "Kit"), (tab, "")] {
    writer.type("Your name", name)
    expect tab.value("Your name") == name and other.value("Your name") == name
    expect top(tab) == top(other)
  }
}

test "starting over keeps the name, and the twin knows it" {
  tab = launch_as("Sam", :barnard)
  finish_voyage(tab)
  tab.click(each("Try this life again", "New twin"))
  tab.click("Start over")
  tab.reload()
  expect tab.value("Your name") == "Sam"
  for button in ["Fly to Proxima", "Skip ahead"] { tab.click(button) }
  expect tab.texts(css(".greeting")) == ["Dear Sam,"]
}
