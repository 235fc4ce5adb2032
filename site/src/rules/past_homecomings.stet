// What home remembers of the pilot's homecomings. It colors the letters' words, and sways nothing.
import ./life { Life }
import ./relatives { descendants }

// Whoever was on the quay at any of them has met the pilot.
pub data PastHomecomings {
  last_day: Int? = none,
  has_met_dog: Bool = false,
  has_met_child: Bool = false,
  has_met_grandchild: Bool = false,
}

pub fn PastHomecomings.add(edit self, life: Life) {
  claim @last_day == life.day

  on_the_quay = descendants(life)
  @last_day = life.day
  if life.has_dog() { @has_met_dog = true }
  if on_the_quay.any(it => it.relation != :grandchild) { @has_met_child = true }
  if on_the_quay.any(it => it.relation == :grandchild) { @has_met_grandchild = true }
}

pub fn PastHomecomings.has_been_home(self) -> Bool { @last_day is not none }

pub fn PastHomecomings.has_been_home_since(self, day: Int) -> Bool {
  @last_day is some(last) and last >= day
}
