// The twin as a correspondent, who reads the pilot's notes and writes back with the news.
import ./calendar { days_per_year }
import ./cards { Card, Cards, Enclosure, Opening }
import ./happenings { Happening }
import ./life { Dilemma, Entry, Life, is_same_but_for_cards, is_same_but_for_mail, keeps_decisions }
import ./matters { Choice, Fortunes, Matter, yes }
import ./names { Name }
import ./past_homecomings { PastHomecomings }
import ./post { LetterId }
import ./stars { Star }

// Advice that comes this long before its matter does is forgotten.
pub const memory_days = 15 * days_per_year

// A picture of life is a `discovery` if it's the first that home can have heard of it.
pub type Scene = lifeless | discovery | known_life

pub data Postcard { star: Star, scene: Scene }

// What a letter from the pilot says. If it has a card, the pilot's own words are inside that.
pub data Note {
  advice: Choice? = none,
  postcard: Postcard? = none,
  own_words: Text = "",
  card: Card? = none,
  signed: Name? = none,
  // The letter doesn't say this, and it sways nothing. It chooses the words of the advice to have
  // a child, and is kept here so that a later homecoming can't reword a letter that's been sent.
  has_met_child: Bool = false,
}

// What became of a note. One that comes after the twin's death is `unread`. Late advice `agrees` if
// it's what the twin chose.
pub type Verdict =
  | greeting
  | welcomed
  | doubted
  | saved
  | too_early
  | too_late(agrees: Bool)
  | unread

pub data Reading { letter: LetterId, day: Int, note: Note, verdict: Verdict }

// How the twin is doing on one day.
pub data Snapshot {
  day: Int,
  died_on: Int?,
  fortunes: Fortunes,
  closeness: Closeness,
  days_since_letter: Int,
  has_partner: Bool,
  children: Int,
  has_grandchild: Bool,
  has_dog: Bool,
  drawer: List<Enclosure>,
  pilots_name: Name?,
  // News that's told at a homecoming doesn't count that one as past.
  past_homecomings: PastHomecomings,
}

// How long it's been since a letter came or the pilot was home.
pub fn Snapshot.days_of_silence(self) -> Int {
  last_home = @past_homecomings.last_day else return @days_since_letter
  min(@days_since_letter, @day - last_home)
}

// What a letter from the twin says, which is all that's happened since the one before.
pub data News {
  entries: List<Entry>,
  readings: List<Reading>,
  openings: List<Opening> = [],
  twin: Snapshot,
}

pub fn News.is_empty(self) -> Bool { @entries.is_empty() and @readings.is_empty() }

pub type Closeness = Int where 0 <= it <= 100

pub type Twin {
  pub readonly life: Life,
  pub readonly readings: List<Reading> = [],
  // What the pilot is called at home, which may be out of date.
  pub readonly pilots_name: Name? = none,
  pub readonly past_homecomings: PastHomecomings = PastHomecomings {},
  closeness: Closeness = 80,
  entries_told: Size = 0,
  readings_told: Size = 0,
  openings_told: Size = 0,
}
  // The cards that are in the drawer or opened are just those that came while the twin was alive.
  claim holds_what_came(@life.cards, @readings)

pub spec fn holds_what_came(cards: Cards, readings: [Reading]) -> Bool {
  opaque
  every card: Enclosure {
    cards.times_held(card) == readings.count(it => brought(it, card))
  }
}

pub spec fn brought(reading: Reading, card: Enclosure) -> Bool {
  reading.verdict != :unread
    and (reading.letter, reading.day) == (card.letter, card.arrived)
    and reading.note.card == card.card
    and reading.note.own_words == card.line
}

pub fn Twin.new(seed: Int) -> Twin { Twin { life: Life(seed) } }

pub fn Twin.pass_day(edit self) {
  claim @life.day == old @life.day + 1 and identical(@readings, old @readings)
  claim keeps_decisions(old @life.dilemmas, @life.dilemmas)

  @life.pass_day()
  if @life.day % days_per_year == 0 { @closeness = max(@closeness - 3, 0) }
}

// Without a letter, the twins grow 3 points less close on each birthday.
pub spec fn has_only_drifted(yesterday: Twin, today: Twin) -> Bool {
  loss = if today.life.day % days_per_year == 0 { 3 } else { 0 }
  today.closeness == max(yesterday.closeness - loss, 0)
}

pub fn Twin.receive(edit self, letter: LetterId, note: Note) {
  // Advice about a matter that's settled changes nothing in the twin's life, beyond what any card
  // does.
  claim if note.advice is some(advice) and (old @life).dilemma(advice.matter).outcome is not none {
    is_same_but_for_cards(@life, old @life)
  }

  // Advice about a matter that's open leans a living twin its way.
  claim if note.advice is some(advice) and is_deciding(old @life, advice.matter) {
    lean = @life.dilemma(advice.matter).advice
    if advice.is_yes { lean > 0 } else { lean < 0 }
  }

  // A letter with no card, or one that comes after the death, leaves the cards as they were. Only
  // an answer changes the fortunes as it arrives.
  claim if note.card is none or old @life.died_on is not none {
    identical(@life.cards, old @life.cards)
  }

  claim if note.card is not some(:answer(_)) or old @life.died_on is not none {
    @life.fortunes == old @life.fortunes
  }

  // All else that a letter can change in the twin's life is the advice on the matter that it names.
  claim is_same_but_for_mail(@life, old @life)
  claim every matter: Matter {
    (was, now) = ((old @life).dilemma(matter), @life.dilemma(matter))
    now == Dilemma { ..was, advice: now.advice }
      and now.advice == advice_after(old self, note, matter)
  }

  claim keeps_decisions(old @life.dilemmas, @life.dilemmas) and @life.day == old @life.day
  claim @readings
    == old @readings + [Reading { letter, day: @life.day, note, verdict: (old self).judge(note) }]

  // Every letter counts alike as keeping in touch, so even this ignores advice that's too late.
  claim @closeness == (old @closeness + warmth((old self).last_heard(), @life.day)).clamp(0, 100)

  // A living twin goes by the signature, even if it has no name. The family doesn't see it.
  claim @pilots_name == if old @life.died_on is none { note.signed } else { old @pilots_name }

  verdict = @judge(note)
  if note.advice is some(advice) and verdict is :welcomed | :doubted | :saved {
    @life.take_advice(advice, weigh(@closeness, @resistance(advice), @days_early(advice)))
  }

  @closeness = (@closeness + warmth(@last_heard(), @life.day)).clamp(0, 100)
  if note.card is some(card) and verdict != :unread {
    @life.take_card(Enclosure { letter, card, line: note.own_words, arrived: @life.day })
  }

  if verdict != :unread { @pilots_name = note.signed }
  @readings.push(Reading { letter, day: @life.day, note, verdict })
}

// The pilot says it in person, to the twin or to whoever is left.
pub fn Twin.hear_name(edit self, name: Name?) { @pilots_name = name }

// A homecoming is remembered, but wins no closeness.
pub fn Twin.welcome_home(edit self) {
  claim identical(self, Twin { ..old self, past_homecomings: @past_homecomings })

  @past_homecomings.add(@life)
}

// Neither what the pilot was called nor how a letter is signed changes what it does to the twin.
pub proof fn names_sway_nothing(twin: Twin, id: LetterId, note: Note, was: Name?, signed: Name?) {
  claim if having_read(twin, id, note) is some(plain)
      and having_read(Twin { ..twin, pilots_name: was }, id, Note { ..note, signed })
        is some(named) {
    identical(named.life, plain.life) and named.closeness == plain.closeness
  }
}

// The result is optional so that a claim can speak of just the calls that return.
fn having_read(before: Twin, id: LetterId, note: Note) -> Twin? {
  var after = before
  after.receive(id, note)
  after
}

pub spec fn is_same_but_for_name(a: Twin, b: Twin) -> Bool {
  identical(a, Twin { ..b, pilots_name: a.pilots_name })
}

spec fn is_deciding(life: Life, matter: Matter) -> Bool {
  dilemma = life.dilemma(matter)
  life.died_on is none and dilemma.opens <= life.day and dilemma.outcome is none
}

// Advice is weighed by how things stand on the day that it arrives.
spec fn advice_after(twin: Twin, note: Note, matter: Matter) -> Int {
  dilemma = twin.life.dilemma(matter)
  days_early = max(dilemma.opens - twin.life.day, 0)
  is_heard =
    twin.life.died_on is none and dilemma.outcome is none and days_early < 15 * days_per_year
  if not is_heard or note.advice?.matter != matter { return dilemma.advice }

  pull = twin.life.fortunes.pull(matter)
  if note.advice == yes(matter) {
    max(dilemma.advice, weigh(twin.closeness, max(-pull, 0), days_early))
  } else {
    min(dilemma.advice, -weigh(twin.closeness, max(pull, 0), days_early))
  }
}

fn Twin.judge(self, note: Note) -> Verdict {
  // The twin doubts timely advice just if that day's fortunes pull against it.
  claim if note.advice is some(given) and is_deciding(@life, given.matter) {
    pull = @life.fortunes.pull(given.matter)
    is_against = if given.is_yes { pull < 0 } else { pull > 0 }
    result == if is_against { Verdict.doubted } else { Verdict.welcomed }
  }

  // A letter is unread just if the twin has died, and too late just if its matter is settled.
  claim (result == :unread) == (@life.died_on is not none)
  claim (result is :too_late(_))
    == (@life.died_on is none
      and note.advice is some(given)
      and @life.dilemma(given.matter).outcome is not none)

  // Late advice is taken for an argument just if the twin chose the other way.
  claim if result is :too_late(agrees)
      and note.advice is some(given)
      and @life.dilemma(given.matter).outcome is some(outcome) {
    agrees == (given.is_yes == outcome.is_yes)
  }

  if @life.died_on is not none { return :unread }
  advice = note.advice else return :greeting
  if @life.dilemma(advice.matter).outcome is not none { return :too_late(@life.chose(advice)) }
  if @days_early(advice) >= memory_days { return :too_early }
  if @days_early(advice) > 0 { return :saved }
  if @resistance(advice) > 0 { :doubted } else { :welcomed }
}

// How hard the twin's fortunes push against this advice today.
fn Twin.resistance(self, advice: Choice) -> Int {
  pull = @life.fortunes.pull(advice.matter)
  max(if advice.is_yes { -pull } else { pull }, 0)
}

fn Twin.days_early(self, advice: Choice) -> Int {
  max(@life.dilemma(advice.matter).opens - @life.day, 0)
}

fn weigh(closeness: Closeness, resistance: Int, days_early: Int) -> Int {
  require 0 <= resistance <= 25 and 0 <= days_early < memory_days

  // Advice that's heard always counts for something.
  claim 1 <= result <= 50

  full = 20 + closeness * 3 / 10 - resistance / 2
  (full * (2 * memory_days - days_early)).ceil_div(2 * memory_days)
}

// Advice never counts for more because the twins have drifted apart, because it goes against the
// twin's fortunes, or because it's early.
pub proof fn setbacks_never_add_weight(
  close: Closeness,
  distant: Closeness,
  mild: Int,
  stiff: Int,
  timely: Int,
  early: Int,
) {
  require distant <= close and 0 <= mild <= stiff <= 25 and 0 <= timely <= early < memory_days
  claim weigh(distant, stiff, early) <= weigh(close, mild, timely)
}

// The closeness that a letter wins, which is 6 for each year since the last one, up to 24.
fn warmth(last_heard: Int, today: Int) -> Int {
  // Both ends are counted from the launch, so what's rounded off one letter goes to the next.
  min(today * 6 / days_per_year - last_heard * 6 / days_per_year, 24)
}

// Breaking a silence with one more letter never wins less closeness. It wins more only if the
// silence was over four years long.
pub proof fn another_letter_never_costs(last: Int, extra: Int, next: Int) {
  require 0 <= last <= extra <= next
  claim warmth(last, extra) + warmth(extra, next) >= warmth(last, next)
  claim if next - last <= 4 * days_per_year {
    warmth(last, extra) + warmth(extra, next) == warmth(last, next)
  }
}

fn Twin.last_heard(self) -> Int { @readings.last()?.day else 0 }

fn Twin.snapshot(self) -> Snapshot {
  Snapshot {
    day: @life.day,
    died_on: @life.died_on,
    fortunes: @life.fortunes,
    closeness: @closeness,
    days_since_letter: @life.day - @last_heard(),
    has_partner: @life.chose(yes(:marriage)) and not @life.has_had(:widowed),
    children: [Happening.first_child, Happening.second_child].count(birth => @life.has_had(birth)),
    has_grandchild: @life.has_had(:grandchild),
    has_dog: @life.has_dog(),
    drawer: @life.cards.drawer,
    pilots_name: @pilots_name,
    past_homecomings: @past_homecomings,
  }
}

pub fn Twin.untold_news(self) -> News {
  News {
    entries: @life.journal[@entries_told..],
    readings: @readings[@readings_told..],
    openings: @life.cards.openings[@openings_told..],
    twin: @snapshot(),
  }
}

pub fn Twin.tell_news(edit self) -> News {
  claim identical(@life, old @life) and identical(@readings, old @readings)
  claim result.twin.day == @life.day and result.twin.died_on == @life.died_on

  // The news starts where the last left off, and goes up to today.
  claim result.entries == @life.journal[old @entries_told..] and @entries_told == @life.journal.size
  claim result.readings == @readings[old @readings_told..] and @readings_told == @readings.size
  claim result.openings == @life.cards.openings[old @openings_told..]
    and @openings_told == @life.cards.openings.size
  claim result.twin.drawer == @life.cards.drawer
  claim result.twin.pilots_name == @pilots_name and @pilots_name == old @pilots_name
  claim result.twin.past_homecomings == @past_homecomings
    and @past_homecomings == old @past_homecomings

  news = @untold_news()
  @entries_told = @life.journal.size
  @readings_told = @readings.size
  @openings_told = @life.cards.openings.size
  news
}
