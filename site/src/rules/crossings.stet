// Which letters crossed in the post.
import ./post { Letter, LetterId }
import ./space { Mark, distance, earth, in_light_cone, light_day, light_reaches, squared_gap }

pub data Crossing { from_twin: LetterId, from_pilot: LetterId }

// Two letters cross if each was written before its writer had the other. Each twin reads the day's
// mail before writing.
pub spec fn cross<A, B>(a: Letter<A>, b: Letter<B>) -> Bool {
  not (a.arrived is some(first) and first.day <= b.sent.day)
    and not (b.arrived is some(second) and second.day <= a.sent.day)
}

fn is_unread_on<T>(letter: Letter<T>, day: Int) -> Bool {
  arrival = letter.arrived else return true
  day < arrival.day
}

// This includes the pairs that are still heading toward each other.
pub fn find_crossings<A, B>(from_twin: [Letter<A>], from_pilot: [Letter<B>]) -> List<Crossing> {
  claim every i, a in from_twin {
    every j, b in from_pilot {
      result.has(Crossing { from_twin: i, from_pilot: j }) == cross(a, b)
    }
  }

  claim are_distinct_pairs(result, from_twin.size, from_pilot.size)

  var found = List<Crossing>()
  for i, a in from_twin {
    for j, b in from_pilot {
      invariant lists_pairs_before(found, from_twin, from_pilot, i, j)
      invariant are_distinct_pairs(found, from_twin.size, from_pilot.size)

      if is_unread_on(a, b.sent.day) and is_unread_on(b, a.sent.day) {
        found.push(Crossing { from_twin: i, from_pilot: j })
      }
    }
  }

  found
}

// Each crossing names two real letters, and none is listed twice.
pub spec fn are_distinct_pairs(crossings: [Crossing], from_twin: Int, from_pilot: Int) -> Bool {
  every crossing in crossings {
    crossing.from_twin < from_twin
      and crossing.from_pilot < from_pilot
      and crossings.count(it => it == crossing) == 1
  }
}

spec fn lists_pairs_before<A, B>(
  found: [Crossing],
  from_twin: [Letter<A>],
  from_pilot: [Letter<B>],
  row: Int,
  column: Int,
) -> Bool {
  every i, a in from_twin {
    every j, b in from_pilot {
      is_tried = i < row or (i == row and j < column)
      found.has(Crossing { from_twin: i, from_pilot: j }) == (is_tried and cross(a, b))
    }
  }
}

// Two letters have passed each other once they've jointly covered the gap between their writers.
pub spec fn have_passed(a: Mark, b: Mark, today: Int) -> Bool {
  covered = (today - a.day) * light_day + (today - b.day) * light_day
  covered >= 0 and covered * covered >= squared_gap(a.place, b.place)
}

pub fn have_met(a: Mark, b: Mark, today: Int) -> Bool {
  claim result == have_passed(a, b, today)

  light_reaches(a, Mark { day: today + (today - b.day), place: b.place })
}

// Two letters whose light has reached the same spot have passed each other.
pub proof fn passed_if_both_reached(a: Mark, b: Mark, spot: Mark) {
  claim if in_light_cone(a, spot) and in_light_cone(b, spot) { have_passed(a, b, spot.day) } by {
    space.triangle_inequality(
      a.place.x - spot.place.x,
      a.place.y - spot.place.y,
      (spot.day - a.day) * light_day,
      spot.place.x - b.place.x,
      spot.place.y - b.place.y,
      (spot.day - b.day) * light_day,
    )
  }
}

// The day on which a letter from Earth and a letter to it are equally far from it.
pub fn passing_day(from_twin: Mark, from_pilot: Mark) -> F64 {
  light_days = F64(distance(from_pilot.place, earth)) / F64(light_day)
  (F64(from_twin.day + from_pilot.day) + light_days) / 2.0
}
