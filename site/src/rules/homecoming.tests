import ./matters { Choice, no }
import ./stars { Star }

// The advice is sent 500 days into the voyage.
fn round_trip(star: Star, advice: Choice?) -> Homecoming {
  var game = Game(1)
  for stop in [star, Star.sun] {
    game.set_course(stop, 800)
    while game.ship.port() is none {
      game.pass_day()
      if game.today() == 500 { game.write(advice, "") }
    }
  }

  Homecoming.of(game) else panic("the ship is home")
}

expect Homecoming.of(Game(1)) is none

test "a greeting changes nothing, and the family is there at their ages" {
  // The trip takes 18,712 days. The children were born on days 6,538 and 7,239.
  home = round_trip(:gliese, none)
  expect home.life == home.unadvised
  expect home.family().map(relative => "{relative.relation.name} {relative.age}")
    == ["partner 76", "first_child 33", "second_child 31"]
}

test "advice that was taken shows as a change" {
  home = round_trip(:barnard, no(:marriage))
  expect Matter.all.filter(matter => home.was_changed(matter)) == [:marriage]
  expect home.family().is_empty()
}
