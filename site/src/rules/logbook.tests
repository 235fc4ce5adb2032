import ./matters { yes }

const launch = Order { day: 0, deed: :set_course(:barnard, 800) }
const letter = Order { day: 105, deed: :write(yes(:workshop), "Go on") }

test "a logbook that's been saved replays to the same game" {
  var game = Game(7)
  game.set_course(:barnard, 800)
  for _ in 0..105 { game.pass_day() }
  game.write(yes(:workshop), "Go on")
  for _ in 0..895 { game.pass_day() }

  saved = json.encode(Logbook { seed: 7, orders: [launch, letter], day: 1000 })
  expect json.decode<Logbook>(saved).replay() == game
}

test "a logbook that couldn't be true is refused" {
  expect Logbook { seed: 7, day: 1_000_000_000 }.replay() is none
  expect Logbook { seed: 7, orders: [letter], day: 105 }.replay() is none
  expect Logbook { seed: 7, orders: [launch, letter, letter], day: 105 }.replay() is none
  expect Logbook { seed: 7, orders: [launch, letter], day: 104 }.replay() is none
  expect Logbook { seed: 7, orders: [launch], day: 104, letters_read: 1 }.replay() is none
}
