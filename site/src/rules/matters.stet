// The questions that the twin has to answer in a lifetime, each with a yes or a no.
import json { Json }

// A matter comes up within three years of `age`, and is settled on the birthday `years_open` later.
pub table Matter | age: Int | years_open: Int {
  workshop       | 25       | 9
  marriage       | 26       | 10
  child          | 31       | 9
  house          | 36       | 11
  sea_wall       | 42       | 10
  operation      | 48       | 12
  retirement     | 56       | 10
  quarrel        | 61       | 8
  moving_in      | 67       | 8
}

// One answer to a matter. It's both what a letter advises and what the twin decides.
pub data Choice { matter: Matter, is_yes: Bool }

pub Matter is Json
pub Choice is Json

pub fn yes(matter: Matter) -> Choice { Choice { matter, is_yes: true } }

pub fn no(matter: Matter) -> Choice { Choice { matter, is_yes: false } }

// How life stands, with each part from 0 to 100. A change to it is written the same way.
pub data Fortunes { money: Int = 0, health: Int = 0, company: Int = 0 }

pub fn Fortunes.add(edit self, change: Fortunes) {
  @money = (@money + change.money).clamp(0, 100)
  @health = (@health + change.health).clamp(0, 100)
  @company = (@company + change.company).clamp(0, 100)
}

// How far these fortunes push the twin toward a yes, or if it's negative, toward a no.
pub fn Fortunes.pull(self, matter: Matter) -> Int {
  (wealth, vigor, loneliness) = (@money - 50, @health - 60, 50 - @company)
  pull = match matter {
    :workshop => wealth
    :marriage | :quarrel => loneliness
    :child | :operation => (wealth - loneliness) / 2
    :house => -wealth
    :sea_wall => (vigor - wealth) / 2
    :retirement => (wealth - vigor) / 2
    :moving_in => (loneliness - vigor) / 2
  }

  pull.clamp(-25, 25)
}

pub table consequence(matter: Matter, is_yes: Bool) -> Fortunes {
  :workshop   | true  => Fortunes { money: -15, company: 5 }
  :workshop   | false => Fortunes { money: 10 }
  :marriage   | true  => Fortunes { company: 20, health: 4 }
  :marriage   | false => Fortunes { company: -10 }
  :child      | true  => Fortunes { money: -15, company: 15 }
  :child      | false => Fortunes { money: 10 }
  :house      | true  => Fortunes { money: 25, company: -10 }
  :house      | false => Fortunes { money: -10 }
  :sea_wall   | true  => Fortunes { money: 25, health: -12, company: -10 }
  :sea_wall   | false => Fortunes { company: 5 }
  :operation  | true  => Fortunes { money: -20, health: 10 }
  :operation  | false => Fortunes { health: -35 }
  :retirement | true  => Fortunes { money: -15, health: 10 }
  :retirement | false => Fortunes { money: 10, health: -6 }
  :quarrel    | true  => Fortunes { company: 15, health: 4 }
  :quarrel    | false => Fortunes { company: -20 }
  :moving_in  | true  => Fortunes { company: 20, health: 12 }
  :moving_in  | false => Fortunes { company: -10 }
}
