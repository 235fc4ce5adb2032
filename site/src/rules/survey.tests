fn Survey.hopeful_count(self) -> Int { Star.all.count(star => @is_hopeful(star)) }

test "three near stars narrow the search to the star that has life" (seed: u16) {
  var survey = Survey(seed)
  expect survey.hopeful_count() == 4
  for star in [Star.sun, Star.proxima, Star.proxima] { survey.visit(star, 0) }
  expect survey.hopeful_count() == 3
  for star in [Star.barnard, Star.sirius] { survey.visit(star, 0) }
  [last] = Star.all.filter(star => survey.is_hopeful(star)) else panic("one should be left")
  expect survey.life_found_at() is none

  survey.visit(last, 0)
  expect survey.life_found_at() == last
  expect survey.hopeful_count() == 0
}

test "any of the far stars may be the one" {
  for star in far_stars {
    expect 60.any_below(seed => Survey(seed).living_star() == star)
  }
}
