// The cards that the pilot encloses, and what becomes of them once they've reached the twin.
import json { Json }
import ./big_news { BigDay, BigNews, NewsKind }
import ./calendar { days_per_year }
import ./matters { Fortunes }
import ./post { LetterId }

pub const drawer_room = 3

pub type Card = sealed(NewsKind) | answer(BigNews)

pub Card is Json

// A card that has arrived, with the pilot's own line inside it.
pub data Enclosure { letter: LetterId, card: Card, line: Text, arrived: Int }

// How things stand when an answer arrives. It `was_helped` if a card had been opened for that news.
pub data Hindsight { news: BigNews, days_since: Int, was_helped: Bool, is_widowed: Bool }

// Why a card was opened.
pub type Occasion = on_the_day(BigNews) | making_room(newcomer: LetterId) | answered(Hindsight)

// `added` is less than the card is worth if that would have taken a fortune over 100.
pub data Opening { enclosure: Enclosure, day: Int, occasion: Occasion, added: Int }

pub fn Occasion.worth(self) -> Int {
  match self {
    :on_the_day(_) => 8
    :making_room(_) => 0
    :answered(late) if late.was_helped => 0
    :answered(late) => if late.days_since < 10 * days_per_year { 4 } else { 2 }
  }
}

// The cards that have reached a living twin.
pub type Cards {
  // The oldest is first.
  pub readonly drawer: List<Enclosure> = [],
  pub readonly openings: List<Opening> = [],
}
  // The drawer holds three cards, and never an answer.
  claim @drawer.size <= 3 and every kept in @drawer { kept.card is :sealed(_) }
  // Only the first card that's opened for a piece of news adds anything.
  claim helps_only_once(@openings)
  claim every opening in @openings { is_in_order(opening) }

spec fn helps_only_once(openings: [Opening]) -> Bool {
  opaque
  every later in 0..openings.size {
    every earlier in 0..later {
      subject(openings[earlier]) != subject(openings[later]) or openings[later].added == 0
    }
  }
}

spec fn subject(opening: Opening) -> BigNews? {
  match opening.occasion {
    :on_the_day(news) => news
    :making_room(_) => none
    :answered(late) => late.news
  }
}

// A card is opened only for what it names, and never before it has arrived.
spec fn is_in_order(opening: Opening) -> Bool {
  opaque
  (card, arrived) = (opening.enclosure.card, opening.enclosure.arrived)
  match opening.occasion {
    :on_the_day(news) => card == :sealed(news.kind) and arrived < opening.day
    :making_room(_) => card is :sealed(_) and arrived <= opening.day and opening.added == 0
    :answered(late) => card == :answer(late.news) and arrived == opening.day
  }
}

// How many times this card is in the drawer or has been opened.
pub spec fn Cards.times_held(self, card: Enclosure) -> Int {
  @drawer.count(it => it == card) + @openings.count(it => it.enclosure == card)
}

pub spec fn Cards.all_came_by(self, day: Int) -> Bool {
  every kept in @drawer { kept.arrived <= day }
}

pub spec fn are_in_range(fortunes: Fortunes) -> Bool {
  0 <= fortunes.money <= 100 and 0 <= fortunes.health <= 100 and 0 <= fortunes.company <= 100
}

// The newest opening added these points to the fortune for this kind of news, as far as 100, and
// says how many it added.
spec fn has_added(cards: Cards, kind: NewsKind, points: Int, was: Fortunes, now: Fortunes) -> Bool {
  added = cards.openings.last()?.added else return false
  match kind {
    :illness => added == min(points, 100 - was.health)
      and now == Fortunes { ..was, health: now.health }
      and now.health == was.health + added
    :hard_times => added == min(points, 100 - was.money)
      and now == Fortunes { ..was, money: now.money }
      and now.money == was.money + added
    :loss | :joy => added == min(points, 100 - was.company)
      and now == Fortunes { ..was, company: now.company }
      and now.company == was.company + added
  }
}

pub fn Cards.new() -> Cards { Cards {} }

pub fn Cards.put_away(edit self, enclosure: Enclosure) {
  proved require enclosure.card is :sealed(_) and @all_came_by(enclosure.arrived)

  // The card goes in last. If it's the fourth, the oldest is opened that day, for nothing.
  claim if old @drawer.size < 3 {
    @drawer == old @drawer + [enclosure] and @openings == old @openings
  } else {
    @drawer == (old @drawer)[1..] + [enclosure]
      and @openings
        == old @openings + [
          Opening {
            enclosure: (old @drawer)[0],
            day: enclosure.arrived,
            occasion: :making_room(enclosure.letter),
            added: 0,
          },
        ]
  }

  if @drawer.size == drawer_room {
    @openings.push(Opening {
      enclosure: @drawer.remove(0),
      day: enclosure.arrived,
      occasion: :making_room(enclosure.letter),
      added: 0,
    })
  }

  @drawer.push(enclosure)
}

// Opens the oldest card that was waiting for news of this kind.
pub fn Cards.open_for(edit self, news: BigNews, today: Int, edit fortunes: Fortunes) {
  proved require are_in_range(fortunes) and @all_came_by(today - 1)
  spec oldest = (old @drawer).find_where(it => it.card == :sealed(news.kind))
  claim if oldest is some(at) and every it in old @openings { subject(it) != news } {
    @drawer == (old @drawer)[..at] + (old @drawer)[at + 1..]
      and @openings.last() is some(opened)
      and @openings == old @openings + [opened]
      and (opened.enclosure, opened.day, opened.occasion)
        == ((old @drawer)[at], today, :on_the_day(news))
      and has_added(self, news.kind, 8, old fortunes, fortunes)
  } else {
    identical(self, old self) and fortunes == old fortunes
  }

  if @has_helped(news) { return }
  at = @drawer.find_where(it => it.card == :sealed(news.kind)) else return
  occasion = Occasion.on_the_day(news)
  added = comfort(edit fortunes, news.kind, occasion.worth())
  @openings.push(Opening { enclosure: @drawer.remove(at), day: today, occasion, added })
}

pub fn Cards.open_answer(
  edit self,
  enclosure: Enclosure,
  big_day: BigDay,
  is_widowed: Bool,
  edit fortunes: Fortunes,
) {
  proved require are_in_range(fortunes) and enclosure.card == :answer(big_day.news)
  claim @drawer == old @drawer
  claim @openings.last() is some(opened)
    and @openings == old @openings + [opened]
    and (opened.enclosure, opened.day) == (enclosure, enclosure.arrived)

  spec is_first = every it in old @openings { subject(it) != big_day.news }
  spec points = if not is_first {
    0
  } else if enclosure.arrived - big_day.day < 3650 {
    4
  } else {
    2
  }

  claim has_added(self, big_day.news.kind, points, old fortunes, fortunes)

  occasion = Occasion.answered(Hindsight {
    news: big_day.news,
    days_since: enclosure.arrived - big_day.day,
    was_helped: @has_helped(big_day.news),
    is_widowed,
  })

  added = comfort(edit fortunes, big_day.news.kind, occasion.worth())
  @openings.push(Opening { enclosure, day: enclosure.arrived, occasion, added })
}

fn Cards.has_helped(self, news: BigNews) -> Bool {
  @openings.any(it => it.occasion == :on_the_day(news) or it.enclosure.card == :answer(news))
}

// Returns how many of the points there was room for.
fn comfort(edit fortunes: Fortunes, kind: NewsKind, points: Int) -> Int {
  before = total(fortunes)
  fortunes.add(match kind {
    :illness => Fortunes { health: points }
    :hard_times => Fortunes { money: points }
    :loss | :joy => Fortunes { company: points }
  })

  total(fortunes) - before
}

fn total(fortunes: Fortunes) -> Int { fortunes.money + fortunes.health + fortunes.company }
