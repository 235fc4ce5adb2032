// A trip to 82 Eridani and back at 80%, with a letter that says yes to each matter in turn, and a
// plain model of its mail. The chart and the mailbag are both checked against it.
import test_tabs { BrowserTab }
import ../rules/logbook { Logbook, Order }
import ../rules/matters { Matter, yes }
import ./page { open_caught_up }

pub const days_to_eridani = 8987
pub const pilots_days: List<Int> = [1000, 3000, 5000, 7000, 8987, 10_000, 12_000, 14_000, 17_000]

pub const twins_days: List<Int> =
  List.filled_by(28, i => [21, 120, 365, 730, 1095].get(i) else ((i - 3) * 730))

pub fn correspond_to_eridani(until: Size = 2 * days_to_eridani) -> BrowserTab {
  var orders: List<Order> = [
    Order { day: 0, deed: :set_course(:eridani, 800) },
    Order { day: days_to_eridani, deed: :set_course(:sun, 800) },
  ]
  for i, day in pilots_days {
    orders.push(Order { day, deed: :write(yes(Matter.all[i]), "") })
  }

  orders.retain(order => order.day <= until)
  logbook = Logbook { seed: 1, orders: orders.sorted_by(order => order.day), day: until }
  open_caught_up(logbook)
}

pub fn light_days_from_home(day: Int) -> Int { min(day, 2 * days_to_eridani - day) * 4 / 5 }

// On that trip, two letters cross if they're sent closer together than light could go between them.
pub fn should_cross(twins_day: Int, pilots_day: Int) -> Bool {
  (twins_day - pilots_day).abs() < light_days_from_home(pilots_day)
}
