// These fortunes pull neither way.
const even = Fortunes { money: 50, health: 60, company: 50 }

// The pull of ten more points of money, of health and of company.
table sway(matter: Matter) -> (Int, Int, Int) {
  :workshop   => (10, 0, 0)
  :marriage   => (0, 0, -10)
  :child      => (5, 0, 5)
  :house      => (-10, 0, 0)
  :sea_wall   => (-5, 5, 0)
  :operation  => (5, 0, 5)
  :retirement => (5, -5, 0)
  :quarrel    => (0, 0, -10)
  :moving_in  => (0, -5, -5)
}

test "money, health and company each pull a matter its own way, by 25 at most between them" {
  matter = Matter.all[each(0..Matter.all.size)]
  (by_money, by_health, by_company) = sway(matter)
  for money in 0..=100 by 10 {
    for health in 0..=100 by 10 {
      for company in 0..=100 by 10 {
        total = (money - even.money) * by_money
          + (health - even.health) * by_health
          + (company - even.company) * by_company
        expect Fortunes { money, health, company }.pull(matter) == (total / 10).clamp(-25, 25)
      }
    }
  }
}

test "a sick twin leans toward retiring and being looked after, and away from the big job" {
  sick = Fortunes { ..even, health: 20 }
  expect [Matter.retirement, :moving_in, :sea_wall].map(matter => sick.pull(matter))
    == [20, 20, -20]
}

test "each fortune changes by its own amount, and stays from 0 to 100" {
  var fortunes = even
  fortunes.add(Fortunes { money: 1, health: -2, company: 3 })
  expect fortunes == Fortunes { money: 51, health: 58, company: 53 }
  fortunes.add(Fortunes { money: 99, health: 99, company: 99 })
  expect fortunes == Fortunes { money: 100, health: 100, company: 100 }
  fortunes.add(Fortunes { money: -101, health: -101, company: -101 })
  expect fortunes == Fortunes {}
}
