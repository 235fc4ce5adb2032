import ../helpers/days { fly, fly_to_port, play_until }
import ./matters { no, yes }

test "a letter chases the ship, and the answer takes as long to get back" {
  var game = Game(1)
  game.set_course(:barnard, 800)

  // The first letter leaves on day 21, and gains a fifth of a light-day each day.
  play_until(edit game, 104)
  expect game.inbox.is_empty() and game.news().is_empty()
  game.pass_day()
  expect game.inbox == [0]

  // The ship is now 84 light-days out.
  game.write(yes(:workshop), "")
  play_until(edit game, 188)
  expect game.twin.readings.is_empty()
  game.pass_day()
  expect game.twin.readings.map(reading => (reading.day, reading.verdict))
    == [(189, twin.Verdict.welcomed)]
  expect game.meet_twin() is none
}

test "one letter can be written a day, and none on Earth" {
  var game = Game(1)
  expect game.write(none, "") fails CannotWrite {}
  fly(edit game, :proxima, 900)
  game.write(none, "Hello")
  expect game.write(none, "Again") fails CannotWrite {}
  expect game.copies
    == [Note { postcard: Postcard { star: :proxima, scene: :lifeless }, own_words: "Hello" }]
}

test "a letter makes no difference to anyone until light has got there" (seed: u8, advice: Choice) {
  set_time_limit(120s)
  var silent = Game(seed)
  fly(edit silent, :proxima, 900)
  var writing = copy silent
  writing.write(advice, "Hello")

  // Proxima is 1,548.5 light-days away.
  sent = silent.today()
  play_until(edit silent, sent + 1548)
  play_until(edit writing, sent + 1548)
  expect writing.twin == silent.twin
  writing.pass_day()
  expect writing.twin.readings.map(reading => reading.note) == writing.copies

  play_until(edit silent, sent + 2 * 1548)
  play_until(edit writing, sent + 2 * 1548)
  expect writing.news() == silent.news()
}

test "of two letters that arrive on one day, the one that was written later has the last word" {
  var game = Game(1)
  fly(edit game, :proxima, 999)
  game.set_course(:sun, 999)
  for advice in [yes(:child), no(:child)] {
    game.pass_day()
    game.write(advice, "")
  }

  fly_to_port(edit game)
  expect game.twin.readings[0].day == game.twin.readings[1].day
  expect game.twin.life.dilemma(:child).advice < 0
}

type Step = steer(Star, Speed) | write(Choice?) | coast(weeks: u8)

test "however the pilot wanders, all the mail is in by the homecoming" (
  seed: u8,
  steps: [Step; 8],
) {
  set_time_limit(120s)
  var game = Game(seed)
  for step in steps {
    match step {
      :steer(to, speed) => if game.ship.refusal(game.ship.plan(to, speed)) is none {
        game.set_course(to, speed)
      }
      :write(advice) => if game.can_write() { game.write(advice, "") }
      :coast(weeks) => play_until(edit game, game.today() + Int(weeks) * 7)
    }
  }

  if game.ship.now.place != earth { fly(edit game, :sun, 999) }
  expect game.inbox.sorted() == List.filled_by(game.from_twin.letters.size, id => id)
  expect game.twin.readings.sorted_by(reading => reading.letter).map(reading => reading.note)
    == game.copies
}

test "every twin writes on the same days, alive or not" {
  var game = Game(each(1, 2, 3))
  play_until(edit game, 90 * 365)
  days = game.from_twin.letters.map(letter => letter.sent.day)
  expect days[..8] == [21, 120, 365, 730, 1095, 1460, 2190, 2920]
  expect (days.size, days.last()) == (44, some(80 * 365))
  expect not game.expects_mail()
}

test "a pilot who waits as long as possible at the farthest star can still get home" {
  var game = Game(1)
  fly(edit game, :chara, 500)
  while game.can_pass_time() { game.pass_day() }
  expect game.pilot_age() == 85
  fly(edit game, :sun, 999)
  expect game.pilot_age() == 86 and not game.can_pass_time()
}

test "what's told at a homecoming is remembered, and isn't told again by post" {
  var game = Game(1)
  for star in [Star.barnard, Star.sun, Star.proxima, Star.sun] { fly(edit game, star, 800) }
  expect game.homecoming_news.size == 2
  expect game.news().flat_map(news => news.entries) == game.twin.life.journal
}

fn names_in(letters: [News]) -> List<Text> { letters.map(news => news.twin.pilots_name else "-") }

test "a new name gets home with the first letter that's signed with it" {
  (name, known): (Name?, Text) = each((some("Kit"), "Kit"), (none, "-"))
  var game = Game(1)
  game.rename("Sam")
  game.set_course(:barnard, 800)

  // A letter of day 203 arrives on day 366, and misses the twin's third letter by a day.
  play_until(edit game, each(202, 203))
  is_in_time = game.today() == 202
  game.rename(name)
  game.write(none, "")
  game.rename("Max")
  play_until(edit game, 2720)
  fly(edit game, :sun, 800)
  expect game.copies.map(note => note.signed) == [name]
  expect names_in(game.news())[..5]
    == ["Sam", "Sam", if is_in_time { known } else { "Sam" }, known, known]
  expect not names_in(game.news()).has("Max")
}

test "a name that's in no letter is learned at the homecoming, after the letter on the quay" {
  var game = Game(1)
  fly(edit game, :proxima, 900)
  game.rename("Sam")
  fly(edit game, :sun, 900)
  told = game.news()
  expect game.quay_letters().size == 1 and names_in(told).all(it => it == "-")

  is_renamed_at_home = each(false, true)
  if is_renamed_at_home { game.rename("Kit") }
  fly(edit game, :proxima, 500)
  expect game.news()[..told.size] == told
  expect names_in(game.news())[told.size] == if is_renamed_at_home { "Kit" } else { "Sam" }
}

test "the family doesn't learn a name from a letter that they leave sealed" {
  var game = Game(1)
  game.rename("Sam")
  fly(edit game, :chara, 900)
  game.set_course(:sun, 900)

  // This twin dies on day 21,718.
  play_until(edit game, 22_000)
  game.rename("Kit")
  game.write(none, "")
  fly(edit game, :sun, 900)
  expect game.twin.readings.map(it => it.verdict) == [twin.Verdict.unread]
  expect names_in(game.news()).all(it => it == "Sam")
  fly(edit game, :proxima, 500)
  expect names_in(game.news()).last() == "Kit"
}
