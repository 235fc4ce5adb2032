// The cards that the pilot encloses, and what becomes of them once they've reached the twin.
import json { Json }
import ./big_news { BigDay, BigNews, NewsKind }
import ./calendar { days_per_year }
import ./matters { Fortunes }
import ./post { LetterId }

pub const drawer_room = 3

pub type Card = sealed(NewsKind) | answer(BigNews)

pub Card is Json

// A card that has arrived, with the pilot's own line inside it.
pub data Enclosure { letter: LetterId, card: Card, line: Text, arrived: Int }

// How things stand when an answer arrives. It `was_helped` if a card had been opened for that news.
pub data Hindsight { news: BigNews, days_since: Int, was_helped: Bool, is_widowed: Bool }

// Why a card was opened.
pub type Occasion = on_the_day(BigNews) | making_room(newcomer: LetterId) | answered(Hindsight)

// `added` is less than the card is worth if that would have taken a fortune over 100.
pub data Opening { enclosure: Enclosure, day: Int, occasion: Occasion, added: Int }

pub fn Occasion.worth(self) -> Int {
  match self {
    :on_the_day(_) => 8
    :making_room(_) => 0
    :answered(late) if late.was_helped => 0
    :answered(late) => if late.days_since < 10 * days_per_year { 4 } else { 2 }
  }
}

fn Occasion.helps(self, news: BigNews) -> Bool {
  match self {
    :on_the_day(about) => about == news
    :making_room(_) => false
    :answered(late) => late.news == news and not late.was_helped
  }
}

// The cards that have reached a living twin.
pub type Cards {
  // The oldest is first.
  pub readonly drawer: List<Enclosure> = [],
  pub readonly openings: List<Opening> = [],
}

pub fn Cards.new() -> Cards { Cards {} }

pub fn Cards.put_away(edit self, enclosure: Enclosure) {
  if @drawer.size == drawer_room {
    @openings.push(Opening {
      enclosure: @drawer.remove(0),
      day: enclosure.arrived,
      occasion: :making_room(enclosure.letter),
      added: 0,
    })
  }

  @drawer.push(enclosure)
}

// Opens the oldest card that was waiting for news of this kind.
pub fn Cards.open_for(edit self, news: BigNews, today: Int, edit fortunes: Fortunes) {
  at = @drawer.find_where(it => it.card == :sealed(news.kind)) else return
  occasion = Occasion.on_the_day(news)
  added = comfort(edit fortunes, news.kind, occasion.worth())
  @openings.push(Opening { enclosure: @drawer.remove(at), day: today, occasion, added })
}

pub fn Cards.open_answer(
  edit self,
  enclosure: Enclosure,
  big_day: BigDay,
  is_widowed: Bool,
  edit fortunes: Fortunes,
) {
  occasion = Occasion.answered(Hindsight {
    news: big_day.news,
    days_since: enclosure.arrived - big_day.day,
    was_helped: @has_helped(big_day.news),
    is_widowed,
  })

  added = comfort(edit fortunes, big_day.news.kind, occasion.worth())
  @openings.push(Opening { enclosure, day: enclosure.arrived, occasion, added })
}

fn Cards.has_helped(self, news: BigNews) -> Bool { @openings.any(it => it.occasion.helps(news)) }

// Returns how many of the points there was room for.
fn comfort(edit fortunes: Fortunes, kind: NewsKind, points: Int) -> Int {
  before = total(fortunes)
  fortunes.add(match kind {
    :illness => Fortunes { health: points }
    :hard_times => Fortunes { money: points }
    :loss | :joy => Fortunes { company: points }
  })

  total(fortunes) - before
}

fn total(fortunes: Fortunes) -> Int { fortunes.money + fortunes.health + fortunes.company }
