import test_tabs { css }
import ./helpers { open_saved }
import ./rules/logbook { Logbook, Order }

with test_tabs

test "a game that was saved when a letter came a day sooner still opens" {
  // The page's first version delivered this trip's first letter on day 419, and it now takes 420.
  orders: List<Order> = [
    Order { day: 0, deed: :set_course(:sirius, 950) },
    Order { day: 419, deed: :write(none, "Feed my fern.") },
  ]
  tab = open_saved(Logbook { seed: 1, orders, day: 419, letters_read: 1 })
  expect tab.texts(css(".desk h2")) == ["Bound for Sirius"]
  expect tab.count(css(".pilot .envelope")) == 1
  tab.click("Fly on")
  tab.click("Skip ahead")
  expect tab.has_text(css(".question"), "build boats?")
}
