// The crossings that the chart and the mailbag show.
part of game

// The pairs of letters that have passed each other by today.
pub fn Game.crossings(self) -> List<Crossing> {
  claim are_distinct_pairs(result, @from_twin.letters.size, @from_pilot.letters.size)
  claim every i, a in @from_twin.letters {
    every j, b in @from_pilot.letters {
      result.has(Crossing { from_twin: i, from_pilot: j })
        == (cross(a, b) and have_passed(a.sent, b.sent, @ship.now.day))
    }
  }

  // No crossing is held back once either letter has arrived, so the chart at home has them all.
  claim every i, a in @from_twin.letters {
    every j, b in @from_pilot.letters {
      if cross(a, b) and (@is_home() or a.arrived is not none or b.arrived is not none) {
        result.has(Crossing { from_twin: i, from_pilot: j })
      }
    }
  } by {
    crossings.passed_if_both_reached(a.sent, b.sent, @ship.now)
    crossings.passed_if_both_reached(a.sent, b.sent, Mark { day: @ship.now.day, place: earth })
  }

  find_crossings(@from_twin.letters, @from_pilot.letters).filter(crossing => {
    (from_twin, from_pilot) = @postmarks(crossing)
    have_met(from_twin, from_pilot, @today())
  })
}

pub fn Game.postmarks(self, crossing: Crossing) -> (Mark, Mark) {
  (@from_twin.letters[crossing.from_twin].sent, @from_pilot.letters[crossing.from_pilot].sent)
}
