// The game that's being played, the clock that runs it, and its saving.
import json { Json }
import storage
import ./rules/card_fates { card_fates }
import ./rules/cards { Card }
import ./rules/crossings { Crossing }
import ./rules/game { Game }
import ./rules/logbook { Deed, Logbook, Order, carry_out }
import ./rules/mail { Mail }
import ./rules/matters { Choice }
import ./rules/names { name_in }
import ./rules/ship { Speed }
import ./rules/stars { Star }
import ./words/cast { Cast }

const days_per_second = 500.0

// The letter that the pilot has begun, and not yet sent.
pub data Draft { advice: Choice? = none, own_words: Text = "", card: Card? = none }

pub Draft is Json

// An old letter that's open again, or two that crossed.
pub type Rereading = letter(Mail) | pair(Crossing)

var first_seed = new_seed()
live saved = storage.slot("logbook", Logbook { seed: @first_seed }, on.outside_change: load())
live saved_draft = storage.slot("draft", Draft {})

var orders: List<Order> = []
var letters_read: Size = 0

pub var game = Game(@saved.value.seed)
pub var is_running = false
pub var is_writing = false
pub var is_renaming = false
pub var rereading: Rereading? = none

// Whether the pilot has asked to choose a new course, in flight or after a reunion.
pub var is_replanning = false

// Whether part of the saved game had to be left out as it was loaded.
pub var was_mended = false

live seed = @game.seed
pub live cast = Cast(@seed)

pub live draft = @saved_draft.value
pub live name = @game.pilots_name
pub live has_begun = @orders.any(order => order.deed is not :rename(_))
pub live news = @game.news()
pub live quay_letters = @game.quay_letters()
pub live cards = card_fates(@game.copies, @news)
pub live crossings = @game.crossings()

// The day of the twin's death, once word of it has reached the pilot.
pub live known_death = @news.last()?.twin.died_on

// The letter that's on the desk. The clock doesn't run while there is one.
pub live unread_letter = @game.inbox.get(@letters_read)

fn new_seed() -> Size { Random.below(1_000_000) }

task restore { load() }

fn load() {
  replay = @saved.value.replay()
  reset(replay.logbook.seed)
  @game = replay.game
  @orders = replay.logbook.orders
  @letters_read = replay.logbook.letters_read
  @was_mended = replay.logbook != @saved.value
  if @was_mended {
    _ = Storage.set(:local, "logbook.original", json.encode(@saved.value))
  }
}

fn reset(seed: Int) {
  @game = Game(seed)
  @orders = []
  @letters_read = 0
  @is_running = false
  @is_writing = false
  @is_renaming = false
  @rereading = none
  @is_replanning = false
}

// A tab that was frozen may have missed another's saves. Then this takes up the other tab's game
// in place of saving over it, and returns false.
fn save() -> ignorable Bool {
  last_seen = copy @saved.value
  logbook = Logbook {
    seed: @game.seed,
    orders: @orders,
    day: @game.today(),
    letters_read: @letters_read,
  }

  is_current = @saved.change(stored => {
    if stored != last_seen { return false }
    stored = copy logbook
    true
  })

  if is_current { @was_mended = false } else { load() }
  is_current
}

pub fn start_over(is_same_twin: Bool) {
  kept = copy @name
  reset(if is_same_twin { @seed } else { new_seed() })
  if kept is some(text) { _ = log_order(:rename(text)) }
  if save() { revise(Draft {}) }
}

fn give_order(deed: Deed) -> Bool { log_order(deed) and save() }

fn log_order(deed: Deed) -> Bool {
  if not carry_out(edit @game, deed) { return false }
  @orders.push(Order { day: @game.today(), deed })
  true
}

pub fn start_renaming() {
  @is_renaming = true
  pause()
}

pub fn stop_renaming() { @is_renaming = false }

pub fn rename(typed: Str) {
  if name_in(typed) == @name { return }

  // Launch day's field saves at every key, and the logbook needs only the last.
  if @orders.last() is some(last) and last.day == @game.today() and last.deed is :rename(_) {
    _ = @orders.pop()
  }

  _ = give_order(:rename(name_in(typed) else ""))
}

pub fn set_course(to: Star, speed: Speed) {
  if give_order(:set_course(to, speed)) { run() }
}

pub fn start_writing() {
  @is_writing = true
  pause()
}

pub fn stop_writing() { @is_writing = false }

pub fn revise(revised: Draft) { @saved_draft.set(revised) }

pub fn send(advice: Choice?, own_words: Str, card: Card?) {
  @is_writing = false
  deed: Deed = if card is some(enclosed) {
    :write_with_card(advice, own_words, enclosed)
  } else {
    :write(advice, own_words)
  }

  if give_order(deed) { revise(Draft {}) }
}

pub fn reread(shown: Rereading) { @rereading = shown }

pub fn stop_rereading() { @rereading = none }

pub fn replan(is_wanted: Bool) { @is_replanning = is_wanted }

pub fn run() {
  @is_replanning = false
  @is_running = @game.can_pass_time() and @unread_letter is none
}

// A ship in flight carries on once the desk is clear.
pub fn put_letter_away() {
  if @unread_letter is none { return }
  @letters_read += 1
  if save() and @game.ship.port() is none { run() }
}

pub fn pause() {
  @is_running = false
  save()
}

pub fn skip_ahead() {
  while @is_running { pass_days(365) }
}

task run_clock {
  run while @is_running

  var last_frame = await Window.next_frame(), days_owed = 0.0
  loop {
    now = await Window.next_frame()

    // A hidden tab gets no frames, so a long gap counts as a short one.
    days_owed += min(now - last_frame, 100.0) * days_per_second / 1000.0
    last_frame = now
    days = days_owed.floor().to_int_clamped(0, 365)
    days_owed -= F64(days)
    pass_days(days)
  }
}

// The clock stops when the ship or a letter arrives.
fn pass_days(days: Int) {
  for _ in 0..days {
    if not @is_running { return }
    port = @game.ship.port()
    @game.pass_day()
    if @game.ship.port() != port or @unread_letter is not none or not @game.can_pass_time() {
      pause()
    }
  }
}
