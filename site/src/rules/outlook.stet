// Whether advice would come in time, as far as the pilot can tell from the letters so far.
import ./calendar { birthday }
import ./matters { Matter }
import ./twin { News, memory_days }

pub type Guess = far_off | coming | open | past

pub type Outlook =
  | settled(is_yes: Bool)
  | in_time(closes: Int)
  | too_late(closes: Int)
  | unmentioned(Guess)

pub fn outlook_for(matter: Matter, heard: [News], arrival_day: Int) -> Outlook {
  for news in reverse heard {
    for entry in reverse news.entries {
      match entry.event {
        :settled(about, outcome) if about == matter => return :settled(outcome.is_yes)
        :asked(about, closes) if about == matter => return if arrival_day < closes {
          :in_time(closes)
        } else {
          :too_late(closes)
        }
        else => {}
      }
    }
  }

  :unmentioned(guess(matter, arrival_day))
}

// This goes by the ages at which any twin would face the matter.
fn guess(matter: Matter, day: Int) -> Guess {
  if day <= birthday(matter.age) - memory_days { return :far_off }
  if day < birthday(matter.age) { return :coming }

  // After the first, a matter comes up in any of three years, so this goes by the middle one.
  delay = if matter == :workshop { 0 } else { 1 }
  if day < birthday(matter.age + delay + matter.years_open) { :open } else { :past }
}
