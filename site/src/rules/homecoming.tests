import ../helpers/days { fly, fly_to_port, play_until }
import ./matters { Choice, no }
import ./relatives { Relation }
import ./stars { Star }

// The advice is sent 500 days into the voyage.
fn round_trip(star: Star, advice: Choice?) -> Homecoming {
  var game = Game(1)
  game.set_course(star, 800)
  play_until(edit game, 500)
  game.write(advice, "")
  fly_to_port(edit game)
  fly(edit game, :sun, 800)
  Homecoming.of(game) else panic("the ship is home")
}

expect Homecoming.of(Game(1)) is none

test "a greeting changes nothing, and the family is there at their ages" {
  // The trip takes 18,712 days. The children were born on days 6,538 and 7,239.
  home = round_trip(:gliese, none)
  expect home.life == home.unadvised
  expect home.family().map(relative => "{relative.relation.name} {relative.age}")
    == ["partner 76", "first_child 33", "second_child 31"]
}

test "advice that was taken shows as a change" {
  home = round_trip(:barnard, no(:marriage))
  expect Matter.all.filter(matter => home.was_changed(matter)) == [:marriage]
  expect home.family().is_empty()
}

// The day on which each relative was born, going only by what the pilot has been told.
fn told_of(game: Game) -> List<(Relation, Int)> {
  var people = List<(Relation, Int)>()
  for entry in game.news().flat_map(news => news.entries) {
    match entry.event {
      :settled(:marriage, outcome) if outcome.is_yes => people.push((:partner, -25 * 365))
      :happened(:widowed) => people.retain(((relation, _)) => relation != :partner)
      :happened(:first_child) => people.push((:first_child, entry.day))
      :happened(:second_child) => people.push((:second_child, entry.day))
      :happened(:grandchild) => people.push((:grandchild, entry.day))
      else => {}
    }
  }

  people
}

test "at every homecoming, everyone in the letters is there at their age, until they'd be 96" {
  set_time_limit(120s)
  for seed in 0..40 {
    var game = Game(seed)
    while game.today() < 160 * 365 {
      for stop in [Star.proxima, Star.sun] { fly(edit game, stop, 960 + seed) }
      home = Homecoming.of(game) else panic("the ship is home")
      people = told_of(game)
        .map(((relation, born)) => Relative { relation, age: (game.today() - born) / 365 })
      expect home.family() == people.filter(it => it.age < 96)
      expect home.has_partner_died_since()
        == people.any(it => it.relation == :partner and it.age >= 96)
    }
  }
}
