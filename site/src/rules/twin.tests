import ../helpers/days { live_until, twin_on }
import ./calendar { birthday }
import ./matters { no }

// The verdict on advice that arrives on this day, and how much it then counts toward a yes.
fn advise(day: Int, advice: Choice) -> (Verdict, Int) {
  var twin = twin_on(day)
  twin.receive(0, Note { advice })
  (twin.readings[0].verdict, twin.life.dilemma(advice.matter).advice)
}

test "advice counts until the day that its matter is settled" {
  matter = each(Matter.workshop, Matter.child, Matter.operation)
  closes = Life(1).dilemma(matter).closes
  expect advise(closes - 1, yes(matter)).1 > 0
  expect advise(closes - 1, no(matter)).1 < 0

  // Of these three, this twin says no only to the boatyard.
  expect advise(closes, yes(matter)) == (:too_late(matter != :workshop), 0)
}

test "early advice is saved, unless it's fifteen years early" {
  opens = Life(1).dilemma(:operation).opens
  expect advise(opens - 15 * 365, yes(:operation)) == (:too_early, 0)
  expect advise(opens - 15 * 365 + 1, yes(:operation)).0 == :saved
  expect advise(opens - 1, yes(:operation)).0 == :saved
  expect advise(opens, yes(:operation)).0 is :welcomed | :doubted
}

test "advice is weighed against the twin's fortunes on the day that it arrives" {
  // Closeness starts at 80, for a weight of 20 + 24, and money starts even.
  expect advise(10, yes(:workshop)) == (:welcomed, 44)

  // Within four years the empty room has cost 10 of 55 points of company, which pulls 5 toward
  // marriage. Closeness is down to 68, for a weight of 20 + 20.
  expect advise(4 * 365, yes(:marriage)) == (:welcomed, 40)
  expect advise(4 * 365, no(:marriage)) == (:doubted, -38)
}

test "advice to keep working is welcomed after the operation, and doubted without it" {
  (operation, verdict) =
    each((yes(:operation), Verdict.welcomed), (no(:operation), Verdict.doubted))
  var twin = Twin(1)
  twin.life.take_advice(operation, 99)
  live_until(edit twin, twin.life.dilemma(:retirement).closes - 1)
  twin.receive(0, Note { advice: no(:retirement) })
  expect twin.readings[0].verdict == verdict
}

test "the earlier advice comes, the less it counts, down to a half" {
  (years_early, weight) = each((0, 50), (3, 45), (6, 40), (12, 30), (14, 27))
  var twin = Twin(1)
  live_until(edit twin, twin.life.dilemma(:operation).opens - years_early * 365)

  // With the twins this close, advice that suits the twin's fortunes has a full weight of 50.
  twin.closeness = 100
  is_yes = twin.life.fortunes.pull(:operation) > 0
  twin.receive(0, Note { advice: Choice { matter: :operation, is_yes } })
  expect twin.life.dilemma(:operation).advice == if is_yes { weight } else { -weight }
}

expect weigh(100, 0, 0) == 50
expect weigh(0, 0, 0) == 20
expect weigh(100, 25, 0) == 38
expect weigh(0, 25, memory_days - 1) == 5
expect weigh(100, 20, 6 * 365) == 32
expect advise(birthday(100), yes(:moving_in)) == (:unread, 0)

test "a stack of letters brings the twins no closer than one does" {
  var twin = twin_on(birthday(35))
  expect twin.closeness == 50
  for letter in 0..5 { twin.receive(letter, Note {}) }
  expect twin.closeness == 74
}

test "a year costs 3 points of closeness, and a letter wins 6 for each year since the last" {
  var twin = twin_on(birthday(27))
  twin.receive(0, Note {})
  expect twin.closeness == 80 - 6 + 12
  live_until(edit twin, birthday(28))
  twin.receive(1, Note {})
  expect twin.closeness == 86 - 3 + 6

  // Advice that's too late still counts as keeping in touch.
  live_until(edit twin, birthday(38))
  twin.receive(2, Note { advice: yes(:workshop) })
  expect (twin.readings[2].verdict, twin.closeness) == (:too_late(false), 89 - 30 + 24)
}

test "a twin who gets a letter every month stays close" {
  var twin = Twin(1)
  for letter in 0..120 {
    live_until(edit twin, 30 * (letter + 1))
    twin.receive(letter, Note {})
  }

  expect twin.closeness == 100
}

test "each piece of news is told once" {
  var twin = Twin(1), entries = List<Entry>(), readings = List<Reading>()
  for letter in 0..8 {
    live_until(edit twin, birthday(30 + letter * 10))
    twin.receive(letter, Note {})
    news = twin.tell_news()
    entries.extend(news.entries)
    readings.extend(news.readings)
  }

  expect entries == twin.life.journal and readings == twin.readings
}
