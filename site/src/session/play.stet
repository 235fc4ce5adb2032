// The game that's being played, and what the pilot does to it.
part of session

pub var game = Game(@saved.value.seed)

// All that the pilot has done, which is saved in place of the game.
var orders: List<Order> = []
var letters_read: Size = 0

// The game changes every day and its seed doesn't, so this keeps the cast from being drawn again.
live seed = @game.seed
pub live cast = Cast(@seed)

pub live name = @game.pilots_name
pub live news = @game.news()
pub live quay_letters = @game.quay_letters()
pub live cards = card_fates(@game.copies, @news)
pub live crossings = @game.crossings()

// Giving a name doesn't begin a game.
pub live has_begun = @orders.any(order => order.deed is not :rename(_))

// The day of the twin's death, once word of it has reached the pilot.
pub live known_death = @news.last()?.twin.died_on

// The letter that's on the desk. The clock doesn't run while there is one.
pub live unread_letter = @game.inbox.get(@letters_read)

fn new_seed() -> Size { Random.below(1_000_000) }

fn take_up(replay: Replay) {
  @game = replay.game
  @orders = replay.logbook.orders
  @letters_read = replay.logbook.letters_read
  stop_clock()
  close_dialogs()
}

pub fn start_over(is_same_twin: Bool) {
  kept = copy @name
  take_up(Logbook { seed: if is_same_twin { @seed } else { new_seed() } }.replay())
  if kept is not none { _ = log_order(Deed.renaming(kept)) }
  if save() { revise(Draft {}) }
}

// Returns false if the rules refuse it, or another tab's game has taken this one's place.
fn give_order(deed: Deed) -> Bool { log_order(deed) and save() }

fn log_order(deed: Deed) -> Bool {
  if not carry_out(edit @game, deed) { return false }
  @orders.push(Order { day: @game.today(), deed })
  true
}

pub fn rename(typed: Str) {
  if name_in(typed) == @name { return }

  // Launch day's field saves at every key, and the logbook needs only the last.
  if @orders.last() is some(last) and last.day == @game.today() and last.deed is :rename(_) {
    _ = @orders.pop()
  }

  _ = give_order(Deed.renaming(name_in(typed)))
}

pub fn set_course(to: Star, speed: Speed) {
  if give_order(:set_course(to, speed)) { run() }
}

// A letter that couldn't be sent stays in the draft.
pub fn send(advice: Choice?, own_words: Str, card: Card?) {
  stop_writing()
  if give_order(Deed.writing(advice, own_words, card)) { revise(Draft {}) }
}

// A ship in flight carries on once the desk is clear.
pub fn put_letter_away() {
  if @unread_letter is none { return }
  @letters_read += 1
  if save() and @game.ship.port() is none { run() }
}

fn pass_day() { @game.pass_day() }
