// The letters that go one way between the twins. Each spreads out from its sender at the speed of
// light, and is delivered when it meets its reader.
import ./space { Mark, in_light_cone, light_reaches }

// A letter's position in its post. The first that was sent is 0.
pub type LetterId = Size

pub type Letter<T> { pub readonly sent: Mark, pub readonly arrived: Mark?, contents: T }
  // No letter arrives before light could have carried it.
  claim if @arrived is some(arrival) { in_light_cone(@sent, arrival) }

// Only a claim can look inside a letter that's still sealed.
pub spec fn Letter.says(self) -> T { @contents }

// This is the only way that another file's code can see what a letter says.
pub fn Letter.open(self) -> read T? {
  claim (result is none) == (@arrived is none)

  if @arrived is none { none } else { @contents }
}

pub type Post<T> { pub readonly letters: List<Letter<T>> }

pub fn Post.new() -> Post<T> { Post { letters: [] } }

pub fn Post.send(edit self, from: Mark, take contents: T) {
  claim @letters.size == old @letters.size + 1
  claim every id, letter in old @letters { identical(@letters[id], letter) }
  claim @letters[old @letters.size].sent == from and @letters[old @letters.size].arrived is none
  claim identical(@letters[old @letters.size].says(), old contents)

  @letters.push(Letter { sent: from, arrived: none, contents })
}

pub spec fn is_due<T>(letter: Letter<T>, reader: Mark) -> Bool {
  letter.arrived is none and in_light_cone(letter.sent, reader)
}

// Delivers the letters whose light has reached the reader, and returns their ids in order.
pub fn Post.deliver(edit self, reader: Mark) -> List<LetterId> {
  // No letter is lost or changed. One that's due arrives now, and any other stays as it was.
  claim @letters.size == old @letters.size
  claim every id, was in old @letters { is_handled(was, @letters[id], reader) }

  // The reader is handed just the letters that were due, once each.
  claim every id, was in old @letters { result.has(id) == is_due(was, reader) }
  claim every id in result { id < @letters.size }
  claim every later in 0..result.size {
    every earlier in 0..later { result[earlier] < result[later] }
  }

  var delivered = List<LetterId>()
  for id in 0..@letters.size {
    if @letters[id].arrived is none and light_reaches(@letters[id].sent, reader) {
      @letters[id].arrived = reader
      delivered.push(id)
    }
  }

  delivered
}

spec fn is_handled<T>(was: Letter<T>, now: Letter<T>, reader: Mark) -> Bool {
  now.sent == was.sent
    and identical(now.contents, was.contents)
    and now.arrived == if is_due(was, reader) { some(reader) } else { was.arrived }
}

pub fn Post.traveling_count(self) -> Int { @letters.count(letter => letter.arrived is none) }

pub fn Post.delivered_count(self) -> Int { @letters.size - @traveling_count() }
