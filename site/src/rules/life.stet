// The twin's life on Earth. All its luck is drawn from the seed at the start, so two lives with the
// same seed differ only by the advice that they were given.
import random
import ./calendar { age_after, birthday, days_per_year }
import ./happenings { Happening, effect }
import ./matters { Choice, Fortunes, Matter, consequence }

// What the pilot's advice had to do with a decision. It's `decisive` if it tipped the balance.
pub type Influence = unadvised | agreed | decisive | overruled
pub data Outcome { is_yes: Bool, influence: Influence }

// `instinct` and `advice` are positive toward a yes.
pub data Dilemma {
  opens: Int,
  closes: Int,
  instinct: Int,
  advice: Int = 0,
  outcome: Outcome? = none,
}

pub type Event = asked(Matter, closes: Int) | settled(Matter, Outcome) | happened(Happening) | died
pub data Entry { day: Int, event: Event }

pub type Life {
  pub readonly day: Int = 0,
  pub readonly fortunes: Fortunes = Fortunes { money: 50, health: 80, company: 55 },
  // There's one for each matter, in the same order.
  pub readonly dilemmas: List<Dilemma>,
  pub readonly journal: List<Entry> = [],
  pub readonly died_on: Int? = none,
  luck: List<(Int, Happening)>,
  // The age that the twin would reach with no health left. Four points of health add a year.
  stamina: Int,
}
  claim @dilemmas.size == Matter.all.size

pub fn Life.new(seed: Int) -> Life {
  claim result.day == 0

  var rng = random.new(seed)
  dilemmas = Matter.all.map(matter => draw_dilemma(edit rng, matter))
  luck = draw_luck(edit rng, dilemmas)
  Life { dilemmas, luck, stamina: 69 + rng.below(7) }
}

fn draw_dilemma(edit rng: random.Rng, matter: Matter) -> Dilemma {
  // The first matter comes up at once, so that the first letter has something to ask.
  opens = if matter == :workshop { 1 } else { birthday(matter.age) + rng.below(3 * days_per_year) }
  Dilemma {
    opens,
    closes: birthday(age_after(opens) + matter.years_open),
    instinct: rng.below(61) - 30,
  }
}

fn draw_luck(edit rng: random.Rng, dilemmas: [Dilemma]) -> List<(Int, Happening)> {
  var luck = List<(Int, Happening)>()
  for happening in Happening.all {
    start = if happening.follows is some(choice) { dilemmas[Int(choice.matter)].closes } else { 0 }
    wait = 1 + rng.below((happening.to - happening.from) * days_per_year - 1)
    if rng.below(100) < happening.percent {
      luck.push((start + happening.from * days_per_year + wait, happening))
    }
  }

  luck
}

pub fn Life.dilemma(self, matter: Matter) -> Dilemma { @dilemmas[Int(matter)] }

pub fn Life.chose(self, choice: Choice) -> Bool {
  @dilemma(choice.matter).outcome?.is_yes == choice.is_yes
}

// Saying the same thing twice doesn't add up, and a change of mind replaces what was said before.
pub fn Life.take_advice(edit self, advice: Choice, weight: Int) {
  proved require @dilemma(advice.matter).outcome is none
  claim @day == old @day
  claim keeps_decisions(old @dilemmas, @dilemmas)

  edit dilemma = @dilemmas[Int(advice.matter)]
  dilemma.advice = if advice.is_yes {
    max(dilemma.advice, weight)
  } else {
    min(dilemma.advice, -weight)
  }
}

// Whatever was settled is still settled the same way.
pub spec fn keeps_decisions(before: [Dilemma], after: [Dilemma]) -> Bool {
  after.size == before.size and every i, was in before { was.outcome is none or after[i] == was }
}

pub fn Life.pass_day(edit self) {
  claim @day == old @day + 1
  claim keeps_decisions(old @dilemmas, @dilemmas)

  @day += 1
  if @died_on is not none { return }
  for matter in Matter.all { @consider(matter) }
  @meet_luck()
  @grow_older()
}

fn Life.consider(edit self, matter: Matter) {
  dilemma = @dilemma(matter)
  if dilemma.outcome is not none { return }
  if @day == dilemma.opens { @record(:asked(matter, dilemma.closes)) }
  if @day == dilemma.closes {
    outcome = decide(dilemma.instinct + @fortunes.pull(matter), dilemma.advice)
    @dilemmas[Int(matter)].outcome = outcome
    @fortunes.add(consequence(matter, outcome.is_yes))
    @record(:settled(matter, outcome))
  }
}

fn decide(leaning: Int, advice: Int) -> Outcome {
  // Advice never backfires, by turning the twin against what it asks for.
  claim if result.is_yes != (leaning > 0) { result.is_yes == (advice > 0) }
  claim (result.influence == :decisive) == (result.is_yes != (leaning > 0))

  is_yes = leaning + advice > 0
  if advice == 0 { return Outcome { is_yes, influence: :unadvised } }
  if is_yes != (advice > 0) { return Outcome { is_yes, influence: :overruled } }
  Outcome { is_yes, influence: if is_yes == (leaning > 0) { :agreed } else { :decisive } }
}

fn Life.meet_luck(edit self) {
  for i in 0..@luck.size {
    (day, happening) = @luck[i]
    if day != @day { continue }
    if happening.follows is some(choice) and not @chose(choice) { continue }
    @fortunes.add(effect(happening))
    @record(:happened(happening))
  }
}

fn Life.grow_older(edit self) {
  if @day % days_per_year == 0 and age_after(@day) > 50 { @fortunes.add(Fortunes { health: -1 }) }
  if @day > birthday(@stamina) + @fortunes.health * days_per_year / 4 {
    @died_on = @day
    @record(:died)
  }
}

fn Life.record(edit self, event: Event) { @journal.push(Entry { day: @day, event }) }
