import ../helpers/days { fly }
import ../rules/game { Game }
import ../rules/ship { Speed }

fn is_surprised(game: Game) -> Bool {
  home = Homecoming.of(game) else panic("the ship is home")
  welcome(home, game.pilot_age(), Cast(1)).contains("Back already?")
}

test "seventeen years isn't a short time to be away, however slow the ship" {
  var game = Game(1)
  fly(edit game, :proxima, 500)
  fly(edit game, :sun, 500)
  expect not is_surprised(game)
}

test "the twin is surprised just if this trip took under three years" (trips: [(Speed, u8); 2]) {
  var game = Game(1)
  for (speed, weeks_out) in trips {
    left = game.today()
    game.set_course(:sirius, speed)
    for _ in 0..=Int(weeks_out) * 7 { game.pass_day() }
    fly(edit game, :sun, speed)
    expect is_surprised(game) == (game.today() - left < 3 * 365)
  }
}
