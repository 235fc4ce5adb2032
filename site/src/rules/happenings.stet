// The things that may happen to the twin without being chosen.
import ./matters { Choice, Fortunes, no, yes }

// Each happens in `percent` of lives, from `from` to `to` years after the launch. One that
// `follows` a choice needs that choice, and its years count from the day that's made.
pub table Happening | follows: Choice? | from: Int | to: Int | percent: Int {
  empty_room        | none             | 0         | 1       | 100
  telescope         | none             | 1         | 3       | 80
  promotion         | none             | 2         | 7       | 50
  flooded_flat      | none             | 3         | 8       | 50
  dog               | none             | 4         | 10      | 100
  dog_dies          | none             | 18        | 22      | 100
  pneumonia         | none             | 8         | 20      | 50
  choir             | none             | 12        | 30      | 60
  legacy            | none             | 14        | 34      | 40
  bank_fails        | none             | 16        | 38      | 50
  gray_hair         | none             | 19        | 25      | 100
  swimming          | none             | 22        | 36      | 50
  school_visit      | none             | 26        | 40      | 80
  forgot_voice      | none             | 32        | 44      | 100
  broken_hip        | none             | 46        | 56      | 50
  funerals          | none             | 48        | 54      | 80
  pear_tree         | none             | 52        | 58      | 100
  dream             | none             | 56        | 62      | 100
  first_boat        | yes(:workshop)   | 1         | 3       | 100
  full_order_book   | yes(:workshop)   | 5         | 12      | 60
  harbor_master     | no(:workshop)    | 3         | 9       | 100
  anniversary       | yes(:marriage)   | 20        | 21      | 100
  widowed           | yes(:marriage)   | 36        | 52      | 60
  long_walk         | no(:marriage)    | 2         | 6       | 100
  first_child       | yes(:child)      | 1         | 2       | 100
  second_child      | yes(:child)      | 3         | 4       | 55
  child_asks        | yes(:child)      | 7         | 9       | 100
  grandchild        | yes(:child)      | 33        | 37      | 80
  apprentice        | no(:child)       | 4         | 10      | 100
  lighthouse        | yes(:house)      | 1         | 4       | 100
  doorframe         | no(:house)       | 1         | 4       | 100
  wall_holds        | yes(:sea_wall)   | 8         | 11      | 100
  painting          | no(:sea_wall)    | 2         | 6       | 100
  hill              | yes(:operation)  | 2         | 4       | 100
  stairs            | no(:operation)   | 2         | 6       | 100
  bees              | yes(:retirement) | 2         | 6       | 100
}

pub table effect(happening: Happening) -> Fortunes {
  :promotion or :harbor_master => Fortunes { money: 15 }
  :legacy or :full_order_book  => Fortunes { money: 25 }
  :flooded_flat or :bank_fails => Fortunes { money: -20 }
  :pneumonia or :broken_hip    => Fortunes { health: -12 }
  :swimming or :long_walk      => Fortunes { health: 8 }
  :choir or :second_child or :grandchild or :apprentice => Fortunes { company: 10 }
  :funerals or :empty_room     => Fortunes { company: -10 }
  :widowed                     => Fortunes { company: -25, health: -4 }
  else                         => Fortunes {}
}
