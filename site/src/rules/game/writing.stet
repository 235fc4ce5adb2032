// How the pilot writes a letter.
part of game

// The transmitter sends one letter a day, and only from space.
pub fn Game.can_write(self) -> Bool { @ship.now.place != earth and not @has_written_today() }

pub fn Game.has_written_today(self) -> Bool { @from_pilot.letters.last()?.sent.day == @today() }

pub data CannotWrite {}

pub fn Game.write(edit self, advice: Choice?, own_words: Str, card: Card? = none) {
  // Writing does nothing to the twin or the letters from home, and this one starts from where the
  // ship is.
  claim identical(@twin, old @twin)
  claim identical(@from_twin, old @from_twin) and identical(@homecoming_news, old @homecoming_news)
  claim if succeeds { @from_pilot.letters.last()?.sent == @ship.now }

  // The letter says what the pilot chose, and is refused only on Earth, as the day's second, or for
  // its card.
  claim succeeds
    == (old @ship.now.place != earth
      and (old @from_pilot.letters).last()?.sent.day != old @ship.now.day
      and (old self).can_enclose(card))
  claim if fails {
    identical(self, old self)
  } else {
    @copies.last() is some(sent)
      and @copies == old @copies + [sent]
      and sent.advice == advice
      and sent.own_words == own_words
      and sent.card == card
      and sent.signed == @pilots_name
      and sent.postcard == (old self).draft(advice, own_words, card).postcard
  }

  if not @can_write() or not @can_enclose(card) { fail CannotWrite {} }
  note = @draft(advice, own_words, card)
  @copies.push(note)
  @from_pilot.send(@ship.now, note)
}
