import codec
import random
import sha256
import ./matters { Matter, yes }
import ./post { Letter }

const launch = Order { day: 0, deed: :set_course(:barnard, 800) }
const letter = Order { day: 105, deed: :write(yes(:workshop), "Go on") }

test "a logbook that's been saved replays to the same game" {
  var game = Game(7)
  game.set_course(:barnard, 800)
  for _ in 0..105 { game.pass_day() }
  game.write(yes(:workshop), "Go on")
  for _ in 0..895 { game.pass_day() }

  logbook = Logbook { seed: 7, orders: [launch, letter], day: 1000 }
  expect json.decode<Logbook>(json.encode(logbook)).replay() == Replay { game, logbook }
}

test "a logbook that couldn't be true is cut back to what could" {
  launched = Logbook { seed: 7, orders: [launch], day: 104 }
  written = Logbook { seed: 7, orders: [launch, letter], day: 105 }
  (saved, kept) = each(
    (Logbook { seed: 7, day: 1_000_000_000 }, Logbook { seed: 7 }),
    (Logbook { ..written, orders: [letter] }, Logbook { seed: 7 }),
    (Logbook { ..written, orders: [launch, letter, letter] }, written),
    (Logbook { ..written, day: 104 }, written),
    (Logbook { ..launched, letters_read: 1 }, launched),
  )
  expect saved.replay().logbook == kept and saved.replay() == kept.replay()
}

// All that a saved game has to keep: its arrivals, decisions and ages.
fn account(game: Game) -> List<Text> {
  twin = game.meet_twin() else panic("the ship is home")
  decisions = Matter.all.filter_map(matter => {
    dilemma = twin.life.dilemma(matter)
    outcome = try dilemma.outcome
    "{matter.name} {outcome.is_yes} on {dilemma.closes}, {outcome.influence.name}"
  })

  family = twin.life.journal.filter_map(entry => match entry.event {
    :happened(it) if it is :first_child | :second_child | :grandchild | :widowed =>
      some("{it.name} on {entry.day}")
    :died => some("died on {entry.day}")
    else => none
  })

  voyages: List<Text> = [
    "stops {game.ship.track().map(mark => "{mark.day}").join(" ")}",
    "to the pilot {arrivals(game.from_twin.letters)}",
    "to the twin {arrivals(game.from_pilot.letters)}",
    "{game.ship.days_aboard()} days aboard, aged {game.pilot_age()}",
  ]
  voyages + decisions + family
}

fn arrivals<T>(letters: [Letter<T>]) -> Text {
  letters.filter_map(it => it.arrived).map(mark => "{mark.day}").join(" ")
}

// The answers in the next two tests were recorded on 8 January 2027, and players' saves depend on
// them. If one changes, mend the rules, and don't record it again.
test "a game that was saved in January 2027 loads whole, and is the same game" {
  saved = json.decode<Logbook>(
    `{"seed":4,"orders":[{"day":0,"deed":{"set_course":["chara",900]}},`
      + `{"day":210,"deed":{"write":[{"matter":"workshop","is_yes":true},"Go on"]}},`
      + `{"day":11154,"deed":{"set_course":["sun",900]}}],"day":22308,"letters_read":34}`
  )
  replay = saved.replay()
  expect replay.logbook == saved
  expect account(replay.game) == [
    "stops 0 11154 11154 22308 22308",
    "to the pilot 210 1200 3648 7296 10944 11336 11720 12104 12488 12872 13257 13641 14025 14409 14794 15178 15562 15946 16330 16715 17099 17483 17867 18252 18636 19020 19404 19788 20173 20557 20941 21325 21710 22094",
    "to the twin 399",
    "9723 days aboard, aged 51",
    "workshop true on 3285, decisive",
    "marriage false on 4745, unadvised",
    "child false on 6205, unadvised",
    "house false on 8395, unadvised",
    "sea_wall false on 10585, unadvised",
    "operation false on 13140, unadvised",
    "retirement true on 15695, unadvised",
    "quarrel false on 16425, unadvised",
    "moving_in true on 18615, unadvised",
    "died on 20441",
  ]
}

// A pilot who turns, waits and writes at random, and then comes home.
fn wander(seed: Size) -> Logbook {
  var rng = random.new(seed), game = Game(seed), orders = List<Order>()
  for step in 0..=30 {
    deed: Deed = if step == 30 {
      :set_course(:sun, 999)
    } else if step % 5 == 0 {
      :set_course(Star.all[rng.below(Star.all.size)], 500 + rng.below(500))
    } else {
      :write(
        Choice { matter: Matter.all[rng.below(Matter.all.size)], is_yes: rng.below(2) == 0 },
        "",
      )
    }

    if carry_out(edit game, deed) { orders.push(Order { day: game.today(), deed }) }
    _ = run_to(edit game, if step == 30 { Int.max_value() } else { game.today() + rng.below(1400) })
  }

  Logbook { seed, orders, day: game.today(), letters_read: game.inbox.size }
}

test "a hundred wandering games come out as they did in January 2027" {
  set_time_limit(120s)
  accounts = List.filled_by(100, seed => {
    saved = wander(seed)
    replay = json.decode<Logbook>(json.encode(saved)).replay()
    expect replay.logbook == saved
    account(replay.game).join("\n")
  })

  expect codec.hex(sha256.sha256(accounts.join("\n")))
    == "6ed7b775113d7bdb925e8496788f93b693bcb2bebd0739788fb836f03e31d975"
}

test "a name changes no arrival, decision or age, however often it's changed" {
  set_time_limit(120s)
  for seed in 0..20 {
    plain = wander(seed)
    var named = Logbook { ..plain, orders: [] }
    for i, order in plain.orders {
      named.orders.push(Order { day: order.day, deed: :rename(["Sam", "", "Kit"][i % 3]) })
      named.orders.push(order)
    }

    replay = json.decode<Logbook>(json.encode(named)).replay()
    expect replay.logbook == named and account(replay.game) == account(plain.replay().game)
  }
}

test "a name in a logbook that's been edited is still a name" {
  orders: List<Order> = [Order { day: 0, deed: :rename(" " + "W".repeat(500)) }]
  expect Logbook { seed: 1, orders }.replay().game.pilots_name == "W".repeat(20)
}
