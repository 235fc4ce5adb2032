import test_tabs { css, open_tab, wait }
import ./helpers/page {
  finish_voyage, launch_for_barnard, open_game, open_saved, travel, write_from_barnard,
}
import ./rules/logbook { Logbook, Order }
import ./rules/ship { Speed }
import ./rules/stars { Star }

with test_tabs

test "the first voyage in README.md goes as it says, whoever the twin is" {
  set_time_limit(120s)
  (seed, part) =
    each((0, "You agreed."), (1, "Your letter decided it."), (40, "You argued, and lost."))
  tab = open_saved(Logbook { seed })
  expect tab.texts(css(".speed, .forecast .figure"))
    == ["80% of light speed", "3.2 years", "5.3 years"]
  for button in ["Fly to Proxima", "Skip ahead"] { tab.click(button) }
  expect tab.has_text(css(".question"), "The old boatyard")
  tab.click("Write back")
  expect tab.has_text(css(".arrival"), "This will take 84 days")
  for button in ["Open the boatyard", "Send"] { tab.click(button) }
  finish_voyage(tab)
  expect tab.is_visible("At Proxima")
  tab.click("Fly home")
  finish_voyage(tab)
  expect tab.is_visible("Home, in 2210") and tab.is_visible("You, 31")
  expect tab.texts(css(".scene .name.twin"))[0].ends_with(", 35")
  expect tab.has_text(css(".choices li", showing: "2209 · The boatyard"), part)
}

test "the planner shows that a faster voyage costs fewer years aboard" {
  tab = open_game()
  tab.click(css("[data-star=sirius]"))
  expect tab.value("Destination") == "sirius"
  expect tab.texts(css("option[value=tau_ceti]")) == ["Tau Ceti · 11.9 light-years · may have life"]

  // 8.6 light-years take 8.6 ÷ 0.6 years, and 0.8 of that passes aboard.
  tab.type("Speed", "1")
  expect tab.texts(css(".forecast dd"))
    == ["11.5 years", "You’ll be 36", "14.3 years", "Wren would be 39, in 2214"]

  // At 0.99, the share is 0.141.
  tab.type("Speed", "6")
  expect tab.texts(css(".forecast dd"))
    == ["1.2 years", "You’ll be 26", "8.7 years", "Wren would be 33, in 2208"]
}

test "at every speed, the clocks end the voyage where the planner said they would" {
  // Sirius is 8.596 light-years away. That takes 8.596 ÷ v years, and √(1 − v²) of it aboard.
  (notch, speed, aboard, year) = each(
    (0, "50%", "14.9 years", 2217),
    (1, "60%", "11.5 years", 2214),
    (2, "70%", "8.8 years", 2212),
    (3, "80%", "6.4 years", 2210),
    (4, "90%", "4.2 years", 2209),
    (5, "95%", "2.8 years", 2209),
    (6, "99%", "1.2 years", 2208),
    (7, "99.9%", "140 days", 2208),
  )
  tab = open_game()
  tab.type("Destination", "sirius")
  tab.type("Speed", "{notch}")
  expect tab.texts(css(".speed")) == ["{speed} of light speed"]
  expect tab.texts(css(".forecast .pilot .figure")) == ["{aboard}"]
  expect tab.has_text(css(".forecast .twin"), "in {year}")
  tab.click("Fly to Sirius")
  finish_voyage(tab)
  expect tab.texts(css(".clock.pilot small")) == ["{aboard} aboard"]
  expect tab.has_text(css(".clock.twin small"), "{year} on Earth")
}

test "a visit to a near star rules out a far one" {
  tab = launch_for_barnard()
  expect tab.texts(css(".star:has(.hope) text")) == ["Tau Ceti", "82 Eridani", "Fomalhaut", "Chara"]
  finish_voyage(tab)
  expect tab.is_visible("At Barnard’s Star") and tab.has_text(css(".finding"), "Fomalhaut")
  expect tab.texts(css(".star:has(.hope) text")) == ["Tau Ceti", "82 Eridani", "Chara"]
  expect tab.value("Destination") == "sun"
  tab.click("Fly home")
  expect tab.is_visible("At 80% of light speed, you’ll arrive in 2214.")
}

test "a hopeful star may be barren, and once life is found, no star tells more about it" {
  set_time_limit(120s)
  tab = open_game()
  travel(tab, :fomalhaut, notch: 7)
  expect tab.texts(css(".finding"))
    == ["The oxygen comes from sunlight on ice. Nothing has ever lived here."]
  expect tab.texts(css(".star:has(.hope) text")) == ["Tau Ceti", "82 Eridani", "Chara"]
  travel(tab, :tau_ceti, notch: 7)
  expect tab.texts(css(".finding"))
    == ["There’s life here. Violet reefs fill the shallows, and they turn to follow your lamp."]
  travel(tab, :sirius, notch: 7)
  expect tab.texts(css(".finding"))
    == ["It tells you nothing new about life, but you’re the first to see it."]
}

test "a pause stops the ship, which can then turn back" {
  tab = launch_for_barnard()
  wait(100ms)
  tab.click("Pause")
  progress = tab.attribute(css("progress"), "value")
  wait(5s)
  expect tab.attribute(css("progress"), "value") == progress and progress != "0"
  tab.click("Change course")
  tab.click("Keep this course")
  expect tab.is_visible("Bound for Barnard’s Star")
  tab.click("Change course")
  tab.type("Destination", "sun")
  tab.click("Fly home")
  expect tab.is_visible("Bound for home")
}

test "speeding up on the way home doesn't turn the ship around" {
  tab = write_from_barnard()
  tab.click("Fly home")
  wait(100ms)
  tab.click("Pause")
  tab.click("Change course")
  tab.type("Speed", "7")
  tab.click(css(".planner button"))
  expect tab.texts(css(".desk h2")) == ["Bound for home"]
}

test "a change of course starts from the course that's being flown, whoever set it" {
  to = each(Star.sun, Star.chara)
  (speed, notch): (Speed, Text) = each((500, "0"), (999, "7"))
  orders: List<Order> = [
    Order { day: 0, deed: :set_course(:sirius, 800) },
    Order { day: 10, deed: :set_course(to, speed) },
  ]
  tab = open_saved(Logbook { seed: 1, orders, day: 11 })
  tab.click("Change course")
  expect tab.value("Destination") == to.name and tab.value("Speed") == notch
}

test "a voyage that the pilot wouldn't outlive is refused" {
  tab = open_game()
  tab.type("Destination", "chara")
  tab.type("Speed", "0")
  tab.click("Fly to Chara")
  finish_voyage(tab)
  expect tab.is_disabled("Fly home")
  expect tab.is_visible("You have to be home by the age of 90. Fly faster.")
  tab.type("Speed", "4")
  expect not tab.is_disabled("Fly home")
}

test "a game outlasts a reload, and two tabs play the same one" {
  tab = launch_for_barnard()
  other = open_tab("/")
  other.click("Fly on")
  finish_voyage(tab)
  expect other.is_visible("At Barnard’s Star")
  tab.reload()
  expect tab.is_visible("At Barnard’s Star")
}

test "two tabs that fly and write at once deliver each letter once" {
  tab = launch_for_barnard()
  other = open_tab("/")
  other.click("Fly on")
  wait(3s)
  tab.click("Write back")
  other.click("Write back")
  tab.click("Send")
  expect not other.is_visible("Send") and other.is_disabled("Sent for today")
  expect other.texts(css(".tally")) == ["1 letter delivered · 1 still traveling"]

  other.click("Put it away")
  expect not tab.is_visible("Put it away")
  tab.click("Fly on")
  wait(3s)
  for either in [tab, other] {
    expect either.texts(css(".postmark")) == ["Sent in 2200 · 1.3 years on the way"]
    expect either.texts(css(".tally")) == ["3 letters delivered · 1 still traveling"]
  }
}

test "a saved game in which nothing could have happened starts over" {
  expect open_saved(Logbook { seed: 1, day: 500 }).is_visible("One of you has to stay")
}

test "the ship stops for a letter, which is still on the desk after a reload" {
  tab = launch_for_barnard()
  wait(3s)
  tab.reload()

  // It's sent on day 21 and catches the ship on day 105, which is day 63 aboard.
  expect tab.texts(css(".postmark")) == ["Sent in 2200 · 84 days on the way"]
  expect tab.texts(css(".clock small")) == ["63 days aboard", "2200 on Earth · pictured at 25"]
  expect tab.has_text(
    css(".question"),
    "build boats? I’ll wait for your answer until the start of 2209.",
  )
}

test "at a star, the twin is older than in the last picture, and the rest of the mail is on the map" {
  tab = launch_for_barnard()
  finish_voyage(tab)
  expect tab.texts(css(".clock .figure")) == ["You, 29", "Wren, 32"]
  expect tab.texts(css(".clock small")) == ["4.5 years aboard", "2207 on Earth · pictured at 26"]

  // These are the letters of 2202, 2203, 2204 and 2206.
  expect tab.count(css(".twin .envelope")) == 4
  tab.click("Wait for a letter")
  tab.click("Skip ahead")
  expect tab.texts(css(".postmark, figcaption"))
    == ["Me at 27", "Sent in 2202 · 6.0 years on the way"]
  expect tab.count(css(".twin .envelope")) == 3
  tab.click("Put it away")
  wait(5s)
  tab.reload()
  expect tab.is_visible("At Barnard’s Star")
  expect tab.texts(css(".clock small")) == ["5.0 years aboard", "2207 on Earth · pictured at 27"]
}

test "starting over asks first, and keeps the twin only if that's wanted" {
  tab = write_from_barnard()
  tab.click("Try this life again")
  tab.press("escape")
  expect tab.is_visible("At Barnard’s Star")
  tab.click("Try this life again")
  tab.click("Start over")
  tab.reload()
  expect tab.texts(css(".clock .figure")) == ["You, 25", "Wren, 25"]
  expect tab.texts(css(".tally")) == ["0 letters delivered · 0 still traveling"]
  saved = tab.stored(:local, "logbook")
  tab.click("New twin")
  expect tab.stored(:local, "logbook") != saved
}

test "starting over in flight stops the clock" {
  tab = launch_for_barnard()
  tab.click("Try this life again")
  tab.click("Start over")
  wait(2s)
  expect tab.texts(css(".clock.pilot small")) == ["0 days aboard"]
}

test "the page survives random use" {
  set_time_limit(120s)
  write_from_barnard().run_random_steps(80)
}
