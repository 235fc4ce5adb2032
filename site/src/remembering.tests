// What the letters and the reunions remember of earlier homecomings.
import test_tabs { BrowserTab, css }
import ./helpers { open_caught_up, open_saved, round_trips }
import ./rules/calendar { year_of }
import ./rules/logbook { Logbook, Order }

// Puts that year's letter from home back on the desk, and reads it.
fn letter_of(year: Int, logbook: Logbook) -> Text {
  replay = logbook.replay()
  expect replay.logbook == logbook
  letters_read = replay.game.inbox.find_where(
    id => year_of(replay.game.from_twin.letters[id].sent.day) == year
  ) else panic("that letter has come")
  tab = open_saved(Logbook { ..logbook, letters_read })
  text = tab.texts(css(".desk .paper :is(.greeting, .paragraph)")).join(" ")
  tab.close()
  text
}

fn welcome_in(logbook: Logbook) -> Text { open_caught_up(logbook).texts(css(".welcome"))[0] }

// The homecomings are in 2214 and 2225.
const barnard_then_proxima = round_trips(1, [(:barnard, 800), (:proxima, 800)])

// The only homecoming is in 2229.
const tau_ceti = round_trips(1, [(:tau_ceti, 800)])

test "a silence is counted from the last homecoming" with test_tabs {
  set_time_limit(120s)
  expect not letter_of(2218, barnard_then_proxima).contains("heard")
  expect letter_of(2220, barnard_then_proxima).starts_with("To the pilot,")
  expect letter_of(2224, barnard_then_proxima)
    .ends_with("I’ve heard nothing from you for 9 years. I know that it’s only physics.")
  expect welcome_in(barnard_then_proxima).starts_with("After so much silence")
}

test "with no homecoming, a silence is counted from the launch" with test_tabs {
  set_time_limit(120s)
  expect letter_of(2218, tau_ceti).contains("I’ve heard nothing from you for 18 years.")
  expect welcome_in(tau_ceti).starts_with("After so much silence")
}

test "after a short trip, a distant twin is reserved, and doesn't speak of silence" with test_tabs {
  set_time_limit(120s)
  left = tau_ceti.day
  orders: List<Order> = [
    Order { day: left, deed: :set_course(:proxima, 800) },
    Order { day: left + 100, deed: :set_course(:sun, 800) },
  ]
  logbook = Logbook { seed: 1, orders: tau_ceti.orders + orders, day: left + 365 }.replay().logbook
  expect welcome_in(logbook)
    == "Wren offers a handshake, and then can’t seem to let go. “Back already? I’d only just got used to the quiet.”"
}
