import json
import test_tabs { css, open_tab }
import ./helpers/page { finish_voyage, launch_for_barnard, open_game, open_saved, stored_logbook }
import ./rules/logbook { Deed, Logbook, Order }

with test_tabs

test "a game that was saved when a letter came a day sooner still opens" {
  // The page's first version delivered this trip's first letter on day 419, and it now takes 420.
  orders: List<Order> = [
    Order { day: 0, deed: :set_course(:sirius, 950) },
    Order { day: 419, deed: :write(none, "Feed my fern.") },
  ]
  tab = open_saved(Logbook { seed: 1, orders, day: 419, letters_read: 1 })
  expect tab.texts(css(".desk h2")) == ["Bound for Sirius"]
  expect tab.count(css(".pilot .envelope")) == 1
  tab.click("Fly on")
  tab.click("Skip ahead")
  expect tab.has_text(css(".question"), "build boats?")
}

// A trip to Barnard's Star and back, with a letter on each leg and one from the star.
const trip: List<Order> = [
  Order { day: 0, deed: :set_course(:barnard, 800) },
  Order { day: 105, deed: :write(none, "Out") },
  Order { day: 2720, deed: :write(none, "There") },
  Order { day: 2720, deed: :set_course(:sun, 800) },
  Order { day: 4000, deed: :write(none, "Back") },
]

type Fault = read_too_many | day_too_soon | order_in_the_past | order_out_of_reach

fn spoil(edit logbook: Logbook, fault: Fault) {
  match fault {
    :read_too_many => logbook.letters_read = 99
    :day_too_soon => logbook.day -= 1
    :order_in_the_past => logbook.orders.push(Order { day: 0, deed: :write(none, "") })
    :order_out_of_reach => logbook.orders.push(Order { day: 999_999, deed: :write(none, "") })
  }
}

test "wherever a saved game goes wrong, all that came before is kept, and the player is told" {
  set_time_limit(120s)
  sound = trip[..each(2..=trip.size)]
  var logbook = Logbook { seed: 1, orders: sound, day: sound[sound.size - 1].day }
  tab = open_saved(logbook)
  expect tab.count(css(".mended")) == 0

  spoil(edit logbook, Fault.all[each(0..Fault.all.size)])
  tab.store(:local, "logbook", json.encode(logbook))
  tab.reload()
  expect tab.texts(css(".desk h2")) != ["One of you has to stay"]
  expect tab.count(css(".mended")) == 1

  tab.click(
    ["Put it away", "Write home", "Fly on", "Fly to Proxima"].first_where(
      label => tab.is_visible(label) and tab.is_enabled(label)
    ) else panic("the game can go on")
  )
  if tab.is_visible("Pause") { tab.click("Pause") }
  saved = stored_logbook(tab)
  expect saved.orders[..sound.size] == sound
  expect tab.stored(:local, "logbook.original") == json.encode(logbook)
  tab.reload()
  expect tab.count(css(".mended")) == 0
}

const further_on = Logbook { seed: 1, orders: trip[..3], day: 2720, letters_read: 3 }

test "a tab that was frozen doesn't undo what another has played since" {
  tab = launch_for_barnard()
  tab.click("Skip ahead")
  tab.store(:local, "logbook", json.encode(further_on), is_heard: false)
  tab.click("Put it away")
  tab.reload()
  expect tab.texts(css(".desk h2")) == ["At Barnard’s Star"]
}

// The last click of each is a different way to save.
const ways_to_save: List<List<Text>> = [
  ["New twin"],
  ["Change your name"],
  ["Fly to Proxima"],
  ["Fly to Proxima", "Pause"],
  ["Fly to Proxima", "Write home"],
  ["Fly to Proxima", "Skip ahead"],
  ["Fly to Proxima", "Skip ahead", "Put it away"],
  ["Fly to Proxima", "Skip ahead", "Write back", "Send"],
  ["Fly to Proxima", "Skip ahead", "Try this life again", "Start over"],
]

test "whatever is done in a tab that's behind, it catches up, and saves nothing" {
  clicks = ways_to_save[each(0..ways_to_save.size)]
  tab = open_game()
  for label in clicks[..clicks.size - 1] { tab.click(label) }
  tab.store(:local, "logbook", json.encode(further_on), is_heard: false)
  tab.click(clicks[clicks.size - 1])
  expect tab.stored(:local, "logbook") == json.encode(further_on)
  expect tab.texts(css("h2")) == ["At Barnard’s Star"] and tab.is_enabled("Wait for a letter")
}

test "a name that's typed in a tab that's behind doesn't undo another's play" {
  tab = open_game()
  tab.store(:local, "logbook", json.encode(further_on), is_heard: false)
  tab.type("Your name", "S")
  expect tab.stored(:local, "logbook") == json.encode(further_on)
  expect tab.texts(css("h2")) == ["At Barnard’s Star"] and tab.is_visible("You, 29")
}

test "the game goes on while it can't be saved, and is saved once it can be" {
  tab = launch_for_barnard()
  tab.set_storage_full(true)
  finish_voyage(tab)
  tab.set_storage_full(false)
  tab.click("Fly home")
  tab.reload()
  expect tab.texts(css(".desk h2")) == ["Bound for home"]
}

test "a letter that a tab was too far behind to send is kept" {
  tab = launch_for_barnard()
  tab.click("Skip ahead")
  tab.click("Write back")
  tab.type("A line of your own", "Feed my fern.")
  tab.store(:local, "logbook", json.encode(Logbook { ..further_on, day: 2721 }), is_heard: false)
  tab.click("Send")
  tab.click("Write home")
  expect tab.value("A line of your own") == "Feed my fern."
}

test "a letter that's being read again closes when another tab starts over" {
  tab = open_saved(further_on)
  tab.click("Mailbag")
  tab.click("Asks about the boatyard")
  expect tab.is_visible("From the mailbag")
  other = open_tab("/")
  other.click("New twin")
  other.click("Start over")
  expect not tab.is_visible("From the mailbag")
}

test "whatever was open, a tab that takes up another game shows what a new tab would" {
  tab = open_saved(Logbook { ..further_on, orders: trip[..4], day: 2721 })
  tab.click("Mailbag")
  tab.click(
    each("Write home", "Change course", "Change your name", "Fly on", "A picture of Barnard’s Star")
  )
  tab.store(:local, "logbook", json.encode(Logbook { seed: 2, orders: trip[..1], day: 50 }))
  fresh = open_tab("/")
  fresh.click("Mailbag")
  expect tab.screen() == fresh.screen()
}

test "a game is saved on a first visit, and in place of text that can't be read" {
  tab = open_tab("/")
  tab.store(:local, "logbook", each(none, some("nonsense")))
  tab.reload()
  tab.click("Fly to Proxima")
  tab.reload()
  expect tab.texts(css(".desk h2")) == ["Bound for Proxima"]
}

test "a letter is saved with a card only if it has one, and no name is saved as empty text" {
  deeds = [
    Deed.writing(none, "Hello", none),
    Deed.writing(none, "Hello", :sealed(:joy)),
    Deed.renaming("Sam"),
    Deed.renaming(none),
  ]
  expect deeds.map(deed => json.encode(deed)) == [
    `{"write":[null,"Hello"]}`,
    `{"write_with_card":[null,"Hello",{"sealed":"joy"}]}`,
    `{"rename":"Sam"}`,
    `{"rename":""}`,
  ]
}
