// Ways to pass the days of a game, or of a twin who has no game.
import ../rules/game { Game }
import ../rules/ship { Speed }
import ../rules/stars { Star }
import ../rules/twin { Twin }

// This goes on even where the page would stop the clock.
pub fn play_until(edit game: Game, day: Int) {
  while game.today() < day { game.pass_day() }
}

pub fn fly_to_port(edit game: Game) {
  while game.ship.port() is none { game.pass_day() }
}

pub fn fly(edit game: Game, to: Star, speed: Speed) {
  game.set_course(to, speed)
  fly_to_port(edit game)
}

pub fn live_until(edit twin: Twin, day: Int) {
  while twin.life.day < day { twin.pass_day() }
}

// A twin who has been left alone until this day.
pub fn twin_on(day: Int, seed: Int = 1) -> Twin {
  var twin = Twin(seed)
  live_until(edit twin, day)
  twin
}
