// How letters are handed to their readers, and the terms in which the game's claims speak of that.
part of game

fn deliver_to_twin(edit post: Post<Note>, edit twin: Twin, home: Mark) {
  spec before = twin.readings
  delivered = post.deliver(home)
  for at, id in delivered {
    invariant twin.life.day == old twin.life.day and twin.readings.size == before.size + at
    invariant at > 0 or identical(twin.life, old twin.life)
    invariant at > 0 or twin.pilots_name == old twin.pilots_name
    invariant every reading in twin.readings {
      before.has(reading) or (reading.day == twin.life.day and delivered.has(reading.letter))
    }

    invariant every other in 0..post.letters.size {
      times_read(twin.readings, other)
        == times_read(before, other) + if delivered[..at].has(other) { 1 } else { 0 }
    }

    twin.receive(id, post.letters[id].open() else panic("a delivered letter can be opened"))
  }
}

fn deliver_to_pilot(edit post: Post<News>, edit inbox: List<LetterId>, ship: Mark) {
  delivered = post.deliver(ship)
  for at, id in delivered {
    invariant every other in inbox { (old inbox).has(other) or other < post.letters.size }
    invariant every other in 0..post.letters.size {
      inbox.count(it => it == other)
        == (old inbox).count(it => it == other) + if delivered[..at].has(other) { 1 } else { 0 }
    }

    inbox.push(id)
  }
}

// Time stands still at home, so a letter that was still traveling then would miss the reunion.
pub proof fn all_mail_is_in_at_home(game: Game) {
  require game.is_home()
  claim every id in 0..game.from_twin.letters.size { game.inbox.count(it => it == id) == 1 }
  claim every id in 0..game.from_pilot.letters.size { times_read(game.twin.readings, id) == 1 }
}

// Someone who's no faster than light can't get back ahead of a letter that has passed them.
proof fn light_stays_ahead<T>(letters: [Letter<T>], before: Mark, after: Mark) {
  require in_light_cone(before, after)
  claim every letter in letters {
    if in_light_cone(letter.sent, before) { in_light_cone(letter.sent, after) }
  } by {
    space.no_shortcut(letter.sent, before, after)
  }
}

spec fn is_up_to_date<T>(letters: [Letter<T>], reader: Mark) -> Bool {
  opaque
  every letter in letters {
    (letter.arrived is not none) == in_light_cone(letter.sent, reader)
  }
}

spec fn are_in_the_past<T>(letters: [Letter<T>], writer: Mark) -> Bool {
  opaque
  every letter in letters { in_light_cone(letter.sent, writer) }
}

spec fn was_in_reach(reading: Reading, letters: [Letter<Note>]) -> Bool {
  reading.letter < letters.size
    and in_light_cone(letters[reading.letter].sent, Mark { day: reading.day, place: earth })
}

spec fn none_arrived_after(letters: [Letter<News>], day: Int) -> Bool {
  opaque
  every letter in letters {
    if letter.arrived is some(arrival) { arrival.day <= day }
  }
}

spec fn are_copies(copies: [Note], letters: [Letter<Note>]) -> Bool {
  copies.size == letters.size and every id, letter in letters { letter.says() == copies[id] }
}

spec fn is_faithful(reading: Reading, letters: [Letter<Note>]) -> Bool {
  reading.letter < letters.size
    and reading.note == letters[reading.letter].says()
    and letters[reading.letter].arrived == Mark { day: reading.day, place: earth }
}

spec fn times_read(readings: [Reading], id: Int) -> Int {
  readings.count(reading => reading.letter == id)
}

spec fn deliveries<T>(letter: Letter<T>) -> Int {
  if letter.arrived is none { 0 } else { 1 }
}
