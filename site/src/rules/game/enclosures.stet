// Which cards the pilot may enclose, and where each one is afterward.
part of game

// The big news that the pilot has been told and hasn't answered, oldest first.
pub fn Game.unanswered(self) -> List<BigDay> {
  claim every it in result { @has_been_told(it.news) }
  claim every news: BigNews {
    if @has_been_told(news) and @can_still_answer(news) {
      any it in result { it.news == news }
    }
  }

  claim every it in result { @can_still_answer(it.news) }

  heard = @news()
  entries = heard.flat_map(news => news.entries)
  told = big_days(entries)

  // The news that was heard, and no other, is in that list.
  prove every report in heard {
    every entry in report.entries { entries.has(entry) }
  }

  prove every it in told {
    any report in heard { tells_of(report, it.news) }
  }

  prove every report in heard {
    every news: BigNews {
      if tells_of(report, news) { @has_been_told(news) }
    }
  }

  prove every report in heard {
    every news: BigNews {
      if tells_of(report, news) {
        any it in told { it.news == news }
      }
    }
  }

  told.filter(it => not @copies.any(note => note.card == :answer(it.news)))
}

pub fn Game.can_enclose(self, card: Card?) -> Bool {
  // Any sealed card will do, and an answer just if its news has been told and not yet answered.
  claim if card is some(:answer(news)) {
    result == (@has_been_told(news) and @can_still_answer(news))
  } else {
    result
  }

  some(:answer(news)) = card else return true
  @unanswered().any(it => it.news == news)
}

spec fn Game.has_been_told(self, news: BigNews) -> Bool {
  (any letter in @from_twin.letters {
    letter.arrived is not none and tells_of(letter.says(), news)
  }) or any report in @homecoming_news { tells_of(report, news) }
}

spec fn Game.can_still_answer(self, news: BigNews) -> Bool {
  every note in @copies { note.card != :answer(news) }
}

spec fn tells_of(report: News, news: BigNews) -> Bool {
  any entry in report.entries { big_news_in(entry.event) == news }
}

// A card that's traveling, or that came after the death, is neither in the drawer nor opened. Any
// other is in the drawer or has been opened, once, just as it was written and when it arrived.
pub proof fn every_card_is_in_one_state(game: Game, card: Enclosure) {
  spec is_delivered = game.from_pilot.letters.get(card.letter) is some(letter)
    and letter.arrived?.day == card.arrived
    and letter.says().card == card.card
    and letter.says().own_words == card.line
  spec is_unread = any reading in game.twin.readings {
    reading.letter == card.letter and reading.verdict == :unread
  }

  claim game.twin.life.cards.times_held(card) == if is_delivered and not is_unread { 1 } else { 0 }
}
