// What the pilot finds on coming home, beside what would have been if no letter had been sent.
//
// A homecoming is a return to Earth. The game keeps what the pilot was told at each, in
// `Game.homecoming_news`, and what home remembers of them all, in `Twin.past_homecomings`. A
// Homecoming is worked out for just the latest, and the page draws it as the reunion.
import ./calendar { age_after, days_per_year }
import ./game { Game }
import ./life { Life }
import ./matters { Matter }
import ./relatives { Relative, descendants, oldest_relative }
import ./twin { Snapshot }

pub data Homecoming { twin: Snapshot, life: Life, unadvised: Life, years_away: Int }

// Returns none unless the pilot is back on Earth.
pub fn Homecoming.of(game: Game) -> Homecoming? {
  life = (try game.meet_twin()).life
  twin = (try game.homecoming_news.last()).twin
  var unadvised = Life(game.seed)
  while unadvised.day < life.day { unadvised.pass_day() }

  // No time passes at home, so the ship left on the day of the homecoming before, or at the launch.
  left = twin.past_homecomings.last_day else 0
  Homecoming { twin, life, unadvised, years_away: (life.day - left) / days_per_year }
}

// A twin who has died stays the same age.
pub fn Homecoming.twin_age(self) -> Int { age_after(@life.died_on else @life.day) }

// A matter can be changed without any advice about it, by a card or by what came of an earlier one.
pub fn Homecoming.was_changed(self, matter: Matter) -> Bool {
  actual = @life.dilemma(matter).outcome else return false
  @unadvised.dilemma(matter).outcome?.is_yes == (not actual.is_yes)
}

pub type Cause = advice | cards | both

// What had altered the twin's life by the time of a decision, if that was changed.
pub fn Homecoming.cause_of_change(self, matter: Matter) -> Cause? {
  if not @was_changed(matter) { return none }
  day = @life.dilemma(matter).closes
  if not @life.cards.openings.any(it => it.added > 0 and it.day < day) { return :advice }
  if @life.dilemmas.any(it => it.closes < day and it.outcome?.influence == :decisive) {
    :both
  } else {
    :cards
  }
}

// The quickest letter is written a day out, and takes a day to come back.
pub fn Homecoming.has_time_to_advise(self, matter: Matter) -> Bool {
  @life.day + 2 < @life.dilemma(matter).closes
}

// A partner is as old as the twin is, or would have been.
fn Homecoming.partner_age(self) -> Int { age_after(@life.day) }

pub fn Homecoming.has_partner_died_since(self) -> Bool {
  @twin.has_partner and @life.died_on is not none and @partner_age() >= oldest_relative
}

// They're in the order that they stand, from the twin or the headstone outward.
pub fn Homecoming.family(self) -> List<Relative> {
  // A partner stands first, at the age that the twin is or would be, until that's 96.
  spec age = 25 + @life.day / 365
  claim if @twin.has_partner and age < 96 {
    result.first() is some(first) and first.relation == :partner and first.age == age
  } else {
    every relative in result { relative.relation != :partner }
  }

  // One who outlived the twin is either there or spoken of, and nobody else is spoken of.
  claim @has_partner_died_since()
    == (@twin.has_partner and @life.died_on is not none and result.first()?.relation != :partner)

  var family = List<Relative>()
  if @twin.has_partner and @partner_age() < oldest_relative {
    family.push(Relative { relation: :partner, age: @partner_age() })
  }

  family + descendants(@life)
}
