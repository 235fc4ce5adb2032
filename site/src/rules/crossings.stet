// Which letters crossed in the post.
import ./post { Letter, LetterId }
import ./space { Mark, distance, earth, light_day }

pub data Crossing { from_twin: LetterId, from_pilot: LetterId }

// Two letters cross if each was written before its writer had the other. Each twin reads the day's
// mail before writing.
spec fn cross<A, B>(a: Letter<A>, b: Letter<B>) -> Bool {
  not (a.arrived is some(first) and first.day <= b.sent.day)
    and not (b.arrived is some(second) and second.day <= a.sent.day)
}

fn is_unread_on<T>(letter: Letter<T>, day: Int) -> Bool {
  arrival = letter.arrived else return true
  day < arrival.day
}

// This includes the pairs that are still heading toward each other.
pub fn find_crossings<A, B>(from_twin: [Letter<A>], from_pilot: [Letter<B>]) -> List<Crossing> {
  claim every i, a in from_twin {
    every j, b in from_pilot {
      result.has(Crossing { from_twin: i, from_pilot: j }) == cross(a, b)
    }
  }

  var found = List<Crossing>()
  for i, a in from_twin {
    for j, b in from_pilot {
      invariant lists_pairs_before(found, from_twin, from_pilot, i, j)

      if is_unread_on(a, b.sent.day) and is_unread_on(b, a.sent.day) {
        found.push(Crossing { from_twin: i, from_pilot: j })
      }
    }
  }

  found
}

spec fn lists_pairs_before<A, B>(
  found: [Crossing],
  from_twin: [Letter<A>],
  from_pilot: [Letter<B>],
  row: Int,
  column: Int,
) -> Bool {
  every i, a in from_twin {
    every j, b in from_pilot {
      is_tried = i < row or (i == row and j < column)
      found.has(Crossing { from_twin: i, from_pilot: j }) == (is_tried and cross(a, b))
    }
  }
}

// The day on which a letter from Earth and a letter to it are equally far from it.
pub fn passing_day(from_twin: Mark, from_pilot: Mark) -> F64 {
  light_days = F64(distance(from_pilot.place, earth)) / F64(light_day)
  (F64(from_twin.day + from_pilot.day) + light_days) / 2.0
}
