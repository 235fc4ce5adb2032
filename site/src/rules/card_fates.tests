// Compares whole games with a plain model of the cards' rules, which shares no code with them.
import random
import ./big_news { BigNews, NewsKind }
import ./game { Game }
import ./happenings { effect }
import ./life { Event }
import ./matters { Choice, Fortunes, Matter, consequence }
import ./stars { Star }

// A pilot who turns at random, sends cards in bursts, and then comes home.
fn wander(seed: Size) -> Game {
  var rng = random.new(seed), game = Game(seed)
  for step in 0..60 {
    if step % 4 == 0 or game.is_home() {
      _ = game.set_course(Star.all[rng.below(4)], 800 + rng.below(200)) catch _ {}
    }

    for _ in 0..if rng.below(3) == 0 { 1 } else { rng.below(1400) } {
      if game.can_pass_time() { game.pass_day() }
    }

    unanswered = game.unanswered()
    card: Card = if rng.below(3) == 0 and not unanswered.is_empty() {
      :answer(unanswered[rng.below(unanswered.size)].news)
    } else {
      :sealed(NewsKind.all[rng.below(4)])
    }

    advice = Choice { matter: Matter.all[rng.below(9)], is_yes: rng.below(2) == 0 }
    if game.can_write() { game.write(advice, "", card) }
  }

  if not game.is_home() { game.set_course(:sun, 999) }
  while game.can_pass_time() { game.pass_day() }
  game
}

// The name and the kind of an event that's big news.
fn model_news(event: Event) -> (Text, NewsKind)? {
  name: Text = match event {
    :asked(:operation, _) => "heart"
    :asked(:house, _) => "mom_dies"
    :settled(:marriage, outcome) if outcome.is_yes => "wedding"
    :happened(:flooded_flat) => "flood"
    :happened(happening) => happening.name
    else => return none
  }

  match name {
    "pneumonia" | "heart" | "broken_hip" => (name, :illness)
    "mom_dies" | "dog_dies" | "widowed" | "funerals" => (name, :loss)
    "flood" | "bank_fails" => (name, :hard_times)
    "wedding" | "first_child" | "second_child" | "grandchild" | "first_boat" | "harbor_master" =>
      (name, :joy)
    else => none
  }
}

// Returns the day and the points that were added.
fn model_opening(edit fortunes: Fortunes, day: Int, kind: NewsKind, points: Int) -> Text {
  edit fortune = match kind {
    :illness => fortunes.health
    :hard_times => fortunes.money
    :loss | :joy => fortunes.company
  }

  added = min(points, 100 - fortune)
  fortune += added
  "{day} +{added}"
}

// Each card's fate and the twin's last fortunes, from what happened and when the cards arrived.
fn model(game: Game) -> (List<Text>, Fortunes) {
  life = game.meet_twin()?.life else panic("the ship is home")
  var fortunes = Fortunes { money: 50, health: 80, company: 55 }
  var fates = List<Text>.filled(game.copies.size, "too late"), drawer = List<(Int, NewsKind)>()
  var happened = Map<Text, (Int, NewsKind)>(), helped = Set<Text>()
  for day in 1..=(life.died_on else life.day) {
    for entry in life.journal.filter(it => it.day == day) {
      if entry.event is :happened(happening) { fortunes.add(effect(happening)) }
      if entry.event is :settled(matter, outcome) {
        fortunes.add(consequence(matter, outcome.is_yes))
      }

      (name, kind) = model_news(entry.event) else continue
      happened[name] = (day, kind)
      at = drawer.find_where(it => it.1 == kind) else continue
      fates[drawer.remove(at).0] = model_opening(edit fortunes, day, kind, 8)
      helped.add(name)
    }

    if day % 365 == 0 and day / 365 > 25 { fortunes.add(Fortunes { health: -1 }) }
    if day == life.died_on { break }
    for id, letter in game.from_pilot.letters {
      if letter.arrived?.day != day { continue }
      match game.copies[id].card else panic("every letter has a card") {
        :sealed(kind) => {
          drawer.push((id, kind))
          fates[id] = if life.died_on is none { "waiting" } else { "left" }
          if drawer.size == 4 { fates[drawer.remove(0).0] = "{day} +0" }
        }
        :answer(news) => {
          (then, kind) = happened[news.name]
          points = if helped.has(news.name) { 0 } else if day - then < 3650 { 4 } else { 2 }
          fates[id] = model_opening(edit fortunes, day, kind, points)
        }
      }
    }
  }

  (fates, fortunes)
}

fn brief(fate: Fate) -> Text {
  match fate {
    :unheard => "unheard"
    :in_drawer => "waiting"
    :opened(opening) => "{opening.day} +{opening.added}"
    :left_in_drawer => "left"
    :came_after_death => "too late"
  }
}

test "the pilot comes home to just the fates and the fortunes that the model gives" {
  set_time_limit(120s)
  var seen = Set<Text>()
  for seed in 0..40 {
    game = wander(seed)
    (fates, fortunes) = model(game)
    expect card_fates(game.copies, game.news()).map(it => brief(it.fate)) == fates
    expect game.meet_twin()?.life.fortunes == fortunes
    for fate in fates { seen.add(fate.cut('+').1 else fate) }
  }

  for fate in ["waiting", "left", "too late", "0", "2", "4", "8"] { expect seen.has(fate) }
}
