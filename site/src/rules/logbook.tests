import ./matters { yes }

const launch = Order { day: 0, deed: :set_course(:barnard, 800) }
const letter = Order { day: 105, deed: :write(yes(:workshop), "Go on") }

test "a logbook that's been saved replays to the same game" {
  var game = Game(7)
  game.set_course(:barnard, 800)
  for _ in 0..105 { game.pass_day() }
  game.write(yes(:workshop), "Go on")
  for _ in 0..895 { game.pass_day() }

  logbook = Logbook { seed: 7, orders: [launch, letter], day: 1000 }
  expect json.decode<Logbook>(json.encode(logbook)).replay() == Replay { game, logbook }
}

test "a logbook that couldn't be true is cut back to what could" {
  launched = Logbook { seed: 7, orders: [launch], day: 104 }
  written = Logbook { seed: 7, orders: [launch, letter], day: 105 }
  (saved, kept) = each(
    (Logbook { seed: 7, day: 1_000_000_000 }, Logbook { seed: 7 }),
    (Logbook { ..written, orders: [letter] }, Logbook { seed: 7 }),
    (Logbook { ..written, orders: [launch, letter, letter] }, written),
    (Logbook { ..written, day: 104 }, written),
    (Logbook { ..launched, letters_read: 1 }, launched),
  )
  expect saved.replay().logbook == kept and saved.replay() == kept.replay()
}
