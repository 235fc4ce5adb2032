// The twin's family, as they'd be found on the quay.
import ./calendar { days_per_year }
import ./happenings { Happening }
import ./life { Life }

// Relatives aren't followed to their deaths, so any who'd be this old are left out.
pub const oldest_relative = 96

pub type Relation = partner | first_child | second_child | grandchild
pub data Relative { key relation: Relation, age: Int }

// The children and the grandchild who'd be on the quay today, oldest first.
pub fn descendants(life: Life) -> List<Relative> {
  claim every relative in result { relative.relation != :partner }

  born = life.journal.filter_map(entry => {
    :happened(happening) = entry.event else return none
    Relative { relation: try newborn(happening), age: (life.day - entry.day) / days_per_year }
  })

  born.filter(relative => relative.age < oldest_relative)
}

table newborn(happening: Happening) -> Relation? {
  :first_child  => :first_child
  :second_child => :second_child
  :grandchild   => :grandchild
  else          => none
}
