// How the game and the unsent letter are kept in the browser, where every tab shares them.
part of session

// The letter that the pilot has begun, and not yet sent.
pub data Draft { advice: Choice? = none, own_words: Text = "", card: Card? = none }

pub Draft is Json

// This is the seed of a first visit. It's a var because a live value can't draw a random number.
var first_seed = new_seed()
live saved = storage.slot("logbook", Logbook { seed: @first_seed }, on.outside_change: load())

// The draft has a slot of its own, so that typing doesn't make other tabs load the game again.
live saved_draft = storage.slot("draft", Draft {})
pub live draft = @saved_draft.value

// Whether part of the saved game had to be left out as it was loaded.
pub var was_mended = false

task restore { load() }

fn load() {
  replay = @saved.value.replay()
  take_up(replay)
  @was_mended = replay.logbook != @saved.value

  // The next save would lose the part that was left out, so the whole is put aside.
  if @was_mended {
    _ = Storage.set(:local, "logbook.original", json.encode(@saved.value))
  }
}

// A tab that was frozen may have missed another's saves. Then this takes up the other tab's game
// in place of saving over it, and returns false.
fn save() -> ignorable Bool {
  last_seen = copy @saved.value
  logbook = Logbook {
    seed: @game.seed,
    orders: @orders,
    day: @game.today(),
    letters_read: @letters_read,
  }

  is_current = @saved.change(stored => {
    if stored != last_seen { return false }
    stored = copy logbook
    true
  })

  if is_current { @was_mended = false } else { load() }
  is_current
}

pub fn revise(revised: Draft) { @saved_draft.set(revised) }
