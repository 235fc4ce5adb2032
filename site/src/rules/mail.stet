// How any one letter of a game is named.
import ./crossings { Crossing }
import ./post { LetterId }

// Each case numbers its own letters: `Game.from_twin`, `Game.from_pilot` and `Game.quay_letters`.
pub type Mail = from_twin(LetterId) | from_pilot(LetterId) | by_hand(LetterId)

pub fn Mail.is_in(self, crossing: Crossing) -> Bool {
  match self {
    :from_twin(id) => id == crossing.from_twin
    :from_pilot(id) => id == crossing.from_pilot
    :by_hand(_) => false
  }
}
