// What's saved of a game: its seed, and what the pilot did. Loading plays it again by the rules, so
// no saved text can make a game that breaks them.
import json { Json }
import ./cards { Card }
import ./game { Game }
import ./matters { Choice }
import ./names { Name, name_in }
import ./ship { Speed }
import ./stars { Star }

// Players' saves hold these, so no case may change its name or what it holds.
pub type Deed =
  | set_course(Star, Speed)
  | write(Choice?, Text)
  | write_with_card(Choice?, Text, Card)
  | rename(Text)

pub data Order { day: Size, deed: Deed }

pub data Logbook { seed: Size, orders: List<Order> = [], day: Size = 0, letters_read: Size = 0 }

pub Deed is Json
pub Order is Json
pub Logbook is Json

// There are two cases for a letter because `write` was saved before there were cards, and adding
// one to it would leave those saves unreadable.
pub fn Deed.writing(advice: Choice?, own_words: Str, card: Card?) -> Deed {
  enclosed = card else return :write(advice, own_words)
  :write_with_card(advice, own_words, enclosed)
}

// No name is saved as empty text. The case holds any text, and not a Name, so that a save stays
// readable when what counts as a name changes. `carry_out` finds the name in it.
pub fn Deed.renaming(name: Name?) -> Deed { :rename(name else "") }

// Returns false if the rules refuse it.
pub fn carry_out(edit game: Game, deed: Deed) -> Bool {
  match deed {
    :set_course(to, speed) => game.set_course(to, speed) catch _ { return false }
    :write(advice, own_words) => game.write(advice, own_words) catch _ { return false }
    :write_with_card(advice, own_words, card) => game.write(advice, own_words, card) catch _ {
      return false
    }
    :rename(typed) => game.rename(name_in(typed))
  }

  true
}

// A game, and as much of a logbook as went into it.
pub data Replay { game: Game, logbook: Logbook }

// A logbook may have been saved under other rules, or edited. It's played as far as these allow.
pub fn Logbook.replay(self) -> Replay {
  var game = Game(@seed)
  for at, order in @orders {
    last_good_day = game.today()
    if not run_to(edit game, order.day) or not carry_out(edit game, order.deed) {
      return Logbook { ..self, orders: copy @orders[..at], day: last_good_day }.replay()
    }
  }

  _ = run_to(edit game, @day)
  logbook = Logbook { ..self, day: game.today(), letters_read: min(@letters_read, game.inbox.size) }
  Replay { game, logbook }
}

fn run_to(edit game: Game, day: Int) -> Bool {
  while game.today() < day and game.can_pass_time() { game.pass_day() }
  game.today() == day
}
