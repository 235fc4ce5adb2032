// What the twin makes of going a long time without the pilot.
import ../rules/calendar { days_per_year }
import ../rules/past_homecomings { PastHomecomings }
import ../rules/twin { Snapshot }

// A silence of this long is mentioned in letters, and a trip of this long is called a silence at
// the reunion. A homecoming is recent until it's this old, so a twin who forgets the pilot's voice
// before then owns up to the visit.
pub const long_silence_years = 6

pub fn was_home_lately(day: Int, past: PastHomecomings) -> Bool {
  past.last_day is some(last) and day - last < long_silence_years * days_per_year
}

// The twin doesn't bring up a silence in every letter.
pub fn silence_text(twin: Snapshot, number: Int) -> Text? {
  years = twin.days_of_silence() / days_per_year
  if years < long_silence_years or number % 3 != 0 { return none }
  if years < 20 {
    "I’ve heard nothing from you for {years} years. I know that it’s only physics."
  } else {
    "It’s {years} years since I heard from you. Some days this feels like keeping a diary."
  }
}
