import ./post { Post }
import ./space { Point }

fn on_earth(day: Int) -> Mark { Mark { day, place: earth } }

fn ten_days_out(day: Int) -> Mark {
  Mark { day, place: Point { x: 6 * light_day, y: 8 * light_day } }
}

test "a reply doesn't cross what it answers, even on the day that arrives" {
  var from_twin = Post<Text>(), from_pilot = Post<Text>()
  from_twin.send(on_earth(0), "Question")
  from_twin.send(on_earth(4), "Never mind")
  _ = from_twin.deliver(ten_days_out(10))
  from_pilot.send(ten_days_out(10), "Answer")
  _ = from_twin.deliver(ten_days_out(14))
  from_twin.send(on_earth(19), "Why don't you write?")
  _ = from_pilot.deliver(on_earth(20))
  from_twin.send(on_earth(20), "Thanks")

  expect find_crossings(from_twin.letters, from_pilot.letters)
    == [Crossing { from_twin: 1, from_pilot: 0 }, Crossing { from_twin: 2, from_pilot: 0 }]
}

// On day 12, the first letter has gone 8 light-days, and the second has 8 left to go.
expect passing_day(on_earth(4), ten_days_out(10)) == 12.0

test "a crossing is listed from the day that the chart draws it at" (
  sent: (u8, u8),
  x: i16,
  y: i16,
) {
  (from_twin, from_pilot) = (on_earth(sent.0), Mark { day: sent.1, place: Point { x, y } })
  day = passing_day(from_twin, from_pilot).ceil().to_int() else panic("it's a small number")
  expect have_met(from_twin, from_pilot, day) and not have_met(from_twin, from_pilot, day - 1)
}
