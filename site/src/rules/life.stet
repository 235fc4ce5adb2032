// The twin's life on Earth. All its luck is drawn from the seed at the start, so two lives with the
// same seed differ only by the advice and the cards that they were given.
import random
import ./big_news { big_days, big_news_in }
import ./calendar { age_after, birthday, days_per_year, launch_age }
import ./cards { Cards, Enclosure, are_in_range }
import ./happenings { Happening, effect }
import ./matters { Choice, Fortunes, Matter, consequence, no, yes }

// What the pilot's advice had to do with a decision. It's `decisive` if it tipped the balance.
pub type Influence = unadvised | agreed | decisive | overruled
pub data Outcome { is_yes: Bool, influence: Influence }

// `instinct` and `advice` are positive toward a yes.
pub data Dilemma {
  opens: Int,
  closes: Int,
  instinct: Int,
  advice: Int = 0,
  outcome: Outcome? = none,
}

pub type Event = asked(Matter, closes: Int) | settled(Matter, Outcome) | happened(Happening) | died
pub data Entry { day: Int, event: Event }

pub type Life {
  pub readonly day: Int = 0,
  pub readonly fortunes: Fortunes = Fortunes { money: 50, health: 80, company: 55 },
  // There's one for each matter, in the same order.
  pub readonly dilemmas: List<Dilemma>,
  pub readonly journal: List<Entry> = [],
  pub readonly died_on: Int? = none,
  pub readonly cards: Cards = Cards(),
  luck: List<(Int, Happening)>,
  // The age that the twin would reach with no health left. Four points of health add a year.
  stamina: Int,
}
  claim @dilemmas.size == Matter.all.size
  // Each matter is settled in a span of its own, so no two are settled on one day.
  claim every matter: Matter { closes_on_time(@dilemmas[Int(matter)], matter) }
  // The journal, which the letters are written from, tells of no question or decision falsely.
  claim every entry in @journal { is_true_to(entry, @dilemmas) }
  claim are_in_range(@fortunes) and @cards.all_came_by(@day)

spec fn is_true_to(entry: Entry, dilemmas: [Dilemma]) -> Bool {
  match entry.event {
    :asked(matter, closes) => dilemmas.get(Int(matter)) is some(dilemma)
      and dilemma.opens == entry.day
      and dilemma.closes == closes
    :settled(matter, outcome) => dilemmas.get(Int(matter)) is some(dilemma)
      and dilemma.closes == entry.day
      and dilemma.outcome == outcome
    else => true
  }
}

spec fn closes_on_time(dilemma: Dilemma, matter: Matter) -> Bool {
  years = matter.age + matter.years_open - launch_age
  leeway = if matter == :workshop { 0 } else { 2 }
  years * days_per_year <= dilemma.closes <= (years + leeway) * days_per_year
    and dilemma.opens < dilemma.closes
}

pub fn Life.new(seed: Int) -> Life {
  claim result.day == 0 and result.cards == Cards()

  var rng = random.new(seed)
  dilemmas = Matter.all.map(matter => draw_dilemma(edit rng, matter))
  luck = draw_luck(edit rng, dilemmas)
  Life { dilemmas, luck, stamina: 69 + rng.below(7) }
}

fn draw_dilemma(edit rng: random.Rng, matter: Matter) -> Dilemma {
  claim closes_on_time(result, matter)

  // The first matter comes up at once, so that the first letter has something to ask.
  opens = if matter == :workshop { 1 } else { birthday(matter.age) + rng.below(3 * days_per_year) }
  Dilemma {
    opens,
    closes: birthday(age_after(opens) + matter.years_open),
    instinct: rng.below(61) - 30,
  }
}

fn draw_luck(edit rng: random.Rng, dilemmas: [Dilemma]) -> List<(Int, Happening)> {
  var luck = List<(Int, Happening)>()
  for happening in Happening.all {
    start = if happening.follows is some(choice) { dilemmas[Int(choice.matter)].closes } else { 0 }
    wait = 1 + rng.below((happening.to - happening.from) * days_per_year - 1)
    if rng.below(100) < happening.percent {
      luck.push((start + happening.from * days_per_year + wait, happening))
    }
  }

  luck
}

pub fn Life.dilemma(self, matter: Matter) -> Dilemma { @dilemmas[Int(matter)] }

pub fn Life.chose(self, choice: Choice) -> Bool {
  @dilemma(choice.matter).outcome?.is_yes == choice.is_yes
}

pub fn Life.has_had(self, happening: Happening) -> Bool {
  @journal.any(entry => entry.event == :happened(happening))
}

pub fn Life.has_dog(self) -> Bool { @has_had(:dog) and not @has_had(:dog_dies) }

// Saying the same thing twice doesn't add up, and a change of mind replaces what was said before.
pub fn Life.take_advice(edit self, advice: Choice, weight: Int) {
  proved require @dilemma(advice.matter).outcome is none
  claim @day == old @day and is_same_but_for_dilemmas(self, old self)
  claim keeps_decisions(old @dilemmas, @dilemmas)

  edit dilemma = @dilemmas[Int(advice.matter)]
  dilemma.advice = if advice.is_yes {
    max(dilemma.advice, weight)
  } else {
    min(dilemma.advice, -weight)
  }
}

pub fn Life.take_card(edit self, enclosure: Enclosure) {
  proved require enclosure.arrived == @day
  claim is_same_but_for_cards(self, old self)
  claim every card: Enclosure {
    @cards.times_held(card) == (old @cards).times_held(card) + if card == enclosure { 1 } else { 0 }
  }

  match enclosure.card {
    :sealed(_) => @cards.put_away(enclosure)
    :answer(news) => {
      big_day = big_days(@journal).first_where(it => it.news == news)
        else panic("the pilot can answer only what the twin has told")
      @cards.open_answer(enclosure, big_day, @has_had(:widowed), edit @fortunes)
    }
  }
}

// A card changes only the twin's cards and fortunes.
pub spec fn is_same_but_for_cards(a: Life, b: Life) -> Bool {
  identical(a, Life { ..b, cards: a.cards, fortunes: a.fortunes })
}

pub spec fn is_same_but_for_mail(a: Life, b: Life) -> Bool {
  identical(a, Life { ..b, dilemmas: a.dilemmas, cards: a.cards, fortunes: a.fortunes })
}

spec fn is_same_but_for_dilemmas(a: Life, b: Life) -> Bool {
  identical(a, Life { ..b, dilemmas: a.dilemmas })
}

// Whatever was settled is still settled the same way.
pub spec fn keeps_decisions(before: [Dilemma], after: [Dilemma]) -> Bool {
  after.size == before.size and every i, was in before { was.outcome is none or after[i] == was }
}

pub fn Life.pass_day(edit self) {
  claim @day == old @day + 1
  claim keeps_decisions(old @dilemmas, @dilemmas)

  // A living twin settles each matter on its day, by instinct, fortunes and advice together. Until
  // then, the advice stays as it was.
  claim every matter: Matter { is_considered(old self, matter, @dilemma(matter)) }

  // No card is lost, doubled or sealed again, and none is opened after the death.
  claim keeps_cards(old @cards, @cards)
  claim if old @died_on is not none { identical(@cards, old @cards) }

  @day += 1
  if @died_on is not none { return }
  for at, matter in Matter.all {
    invariant every other: Matter {
      if Int(other) < at {
        is_considered(old self, other, @dilemma(other))
      } else {
        @dilemma(other) == (old self).dilemma(other)
      }
    }

    invariant every other: Matter {
      if Int(other) >= at and is_due(old self, other) { @fortunes == old @fortunes }
    }

    @consider(matter)
  }

  @meet_luck()
  @grow_older()
}

pub spec fn keeps_cards(before: Cards, after: Cards) -> Bool {
  opaque
  after.openings.size >= before.openings.size
    and (every at, opening in before.openings { after.openings[at] == opening })
    and every card: Enclosure { after.times_held(card) == before.times_held(card) }
}

// Whether the twin has to settle this matter tomorrow.
spec fn is_due(life: Life, matter: Matter) -> Bool {
  dilemma = life.dilemma(matter)
  life.died_on is none and dilemma.outcome is none and dilemma.closes == life.day + 1
}

spec fn is_considered(yesterday: Life, matter: Matter, now: Dilemma) -> Bool {
  was = yesterday.dilemma(matter)
  if not is_due(yesterday, matter) { return now == was }
  outcome = now.outcome else return false
  leaning = was.instinct + yesterday.fortunes.pull(matter)
  now == Dilemma { ..was, outcome }
    and outcome.is_yes == (leaning + was.advice > 0)
    and is_fair_credit(outcome, leaning > 0, was.advice)
}

// What the twin says of the pilot's part in a decision is true.
spec fn is_fair_credit(outcome: Outcome, is_yes_unadvised: Bool, advice: Int) -> Bool {
  is_followed = if outcome.is_yes { advice > 0 } else { advice < 0 }
  match outcome.influence {
    :unadvised => advice == 0
    :agreed => is_followed and outcome.is_yes == is_yes_unadvised
    :decisive => is_followed and outcome.is_yes != is_yes_unadvised
    :overruled => advice != 0 and not is_followed
  }
}

// The same life a day later, if no letter comes.
pub fn left_alone(life: Life) -> Life {
  var tomorrow = life
  tomorrow.pass_day()
  tomorrow
}

// Take two twins who face a matter alike, except that one has been urged further toward a yes. It's
// never that one who says no while the other says yes.
pub proof fn advice_never_backfires(urged: Life, other: Life, matter: Matter) {
  require urged.fortunes == other.fortunes
  require urged.dilemma(matter).instinct == other.dilemma(matter).instinct
  require urged.dilemma(matter).outcome is none and other.dilemma(matter).outcome is none
  require urged.dilemma(matter).advice >= other.dilemma(matter).advice
  claim if left_alone(urged) returns first and left_alone(other) returns second {
    not (first.chose(no(matter)) and second.chose(yes(matter)))
  }
}

fn Life.consider(edit self, matter: Matter) {
  proved require @cards.all_came_by(@day - 1)

  dilemma = @dilemma(matter)
  if dilemma.outcome is not none { return }
  if @day == dilemma.opens { @record(:asked(matter, dilemma.closes)) }
  if @day == dilemma.closes {
    outcome = decide(dilemma.instinct + @fortunes.pull(matter), dilemma.advice)
    @dilemmas[Int(matter)].outcome = outcome
    @fortunes.add(consequence(matter, outcome.is_yes))
    @record(:settled(matter, outcome))
  }
}

fn decide(leaning: Int, advice: Int) -> Outcome {
  // Advice never backfires, by turning the twin against what it asks for.
  claim if result.is_yes != (leaning > 0) { result.is_yes == (advice > 0) }
  claim (result.influence == :decisive) == (result.is_yes != (leaning > 0))

  is_yes = leaning + advice > 0
  if advice == 0 { return Outcome { is_yes, influence: :unadvised } }
  if is_yes != (advice > 0) { return Outcome { is_yes, influence: :overruled } }
  Outcome { is_yes, influence: if is_yes == (leaning > 0) { :agreed } else { :decisive } }
}

fn Life.meet_luck(edit self) {
  proved require @cards.all_came_by(@day - 1)

  for i in 0..@luck.size {
    (day, happening) = @luck[i]
    if day != @day { continue }
    if happening.follows is some(choice) and not @chose(choice) { continue }
    @fortunes.add(effect(happening))
    @record(:happened(happening))
  }
}

fn Life.grow_older(edit self) {
  proved require @cards.all_came_by(@day - 1)

  if @day % days_per_year == 0 and age_after(@day) > 50 { @fortunes.add(Fortunes { health: -1 }) }
  if @day > birthday(@stamina) + @fortunes.health * days_per_year / 4 {
    @died_on = @day
    @record(:died)
  }
}

fn Life.record(edit self, event: Event) {
  proved require is_true_to(Entry { day: @day, event }, @dilemmas)
  proved require @cards.all_came_by(@day - 1)

  // Only big news opens a card, and a card that stays sealed adds nothing.
  claim keeps_cards(old @cards, @cards) and @cards.all_came_by(@day - 1)
  claim if big_news_in(event) is none { identical(@cards, old @cards) }
  claim if @cards.openings.size == old @cards.openings.size { @fortunes == old @fortunes }

  @journal.push(Entry { day: @day, event })
  if big_news_in(event) is some(news) { @cards.open_for(news, @day, edit @fortunes) }
}
