import ./space { in_light_years, light_reaches }

fn Ship.fly(edit self, to: Star, speed: Speed) {
  @set_course(to, speed)
  while @port() is none { @pass_day() }
}

test "the stars are at their real distances" {
  distances = Star.all.map(star => in_light_years(distance(earth, star.place())).to_fixed(1))
  expect distances.join(" ") == "0.0 4.2 6.0 8.6 11.0 11.9 16.7 19.7 20.5 25.1 27.5"
}

test "at four fifths of light's speed, three days pass aboard for every five on Earth" {
  var ship = Ship()
  ship.fly(:barnard, 800)

  // 5.96 light-years take 7.45 years, which is a little over 2,719 days.
  expect ship.now == Mark { day: 2720, place: Star.barnard.place() }
  expect ship.days_aboard() == 1632
  ship.pass_day()
  expect ship.days_aboard() == 1633
}

test "a voyage goes as it was planned" (speed: Speed) {
  var ship = Ship()
  voyage = ship.plan(:proxima, speed)
  age = ship.age_on_arrival(voyage)
  ship.fly(:proxima, speed)
  expect Ship().after_voyage(:proxima, speed) == ship
  expect ship.now.day == voyage.last_day()
  expect ship.days_aboard() == voyage.days_aboard()
  expect age_after(ship.days_aboard()) == age
}

// When lengths were coarser, rounding put the ship ahead of light on 135 days of the way out.
test "at full speed, the ship doesn't outrun light on any day" {
  var ship = Ship()
  for star in [Star.eridani, Star.sun] {
    ship.set_course(star, 999)
    while ship.port() is none {
      yesterday = copy ship.now
      ship.pass_day()
      expect light_reaches(yesterday, ship.now)
    }
  }
}

test "a ship that turns back takes as long to return" {
  var ship = Ship()
  ship.set_course(:barnard, 800)
  for _ in 0..100 { ship.pass_day() }
  ship.fly(:sun, 800)
  expect ship.now == Mark { day: 200, place: earth }
}

test "the track has each departure and arrival, and so shows a wait at a star" {
  var ship = Ship()
  ship.fly(:barnard, 800)
  for _ in 0..80 { ship.pass_day() }
  ship.fly(:sun, 800)
  star = Star.barnard.place()
  expect ship.track().map(mark => (mark.day, mark.place))
    == [(0, earth), (2720, star), (2800, star), (5520, earth), (5520, earth)]
}

test "a voyage has to go somewhere, and end within the pilot's life" {
  var ship = Ship()
  expect ship.set_course(:sun, 900) fails Refusal.already_there
  ship.fly(:chara, 500)
  expect age_after(ship.days_aboard()) == 72
  expect ship.set_course(:sun, 500) fails Refusal.too_old
  expect ship.set_course(:ross, 750) fails Refusal.too_old
  ship.fly(:sun, 850)
  expect age_after(ship.days_aboard()) == 89
}
