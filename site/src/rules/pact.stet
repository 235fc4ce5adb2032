// The days on which the twin has promised to write. They're fixed before the launch, and the
// family keeps to them if the twin dies. So the pilot can list the letters that are on their way
// without learning anything faster than light.
import ./calendar { birthday, days_per_year }

pub const last_letter_day = birthday(105)

pub fn is_letter_day(day: Int) -> Bool {
  if day < days_per_year { return day == 21 or day == 120 }
  years_apart = if day < birthday(29) { 1 } else { 2 }
  day <= last_letter_day and day % (years_apart * days_per_year) == 0
}
