fn Life.live_to(edit self, age: Int) {
  while @day < birthday(age) { @pass_day() }
}

expect decide(-10, 0) == Outcome { is_yes: false, influence: :unadvised }
expect decide(-10, -5) == Outcome { is_yes: false, influence: :agreed }
expect decide(-10, 10) == Outcome { is_yes: false, influence: :overruled }
expect decide(-10, 11) == Outcome { is_yes: true, influence: :decisive }

test "a life makes sense from start to end" {
  var life = Life(each(0..40))
  life.live_to(100)
  expect life.journal.last()?.event == :died
  expect (life.died_on else 0) > birthday(69)
  for i, entry in life.journal {
    earlier = life.journal[..i].map(it => it.event)
    expect not earlier.has(entry.event)
    match entry.event {
      :settled(matter, _) => expect earlier.has(:asked(matter, entry.day))
      :happened(happening) => if happening.follows is some(choice) {
        expect earlier.has(:settled(choice.matter, Outcome {
          is_yes: choice.is_yes,
          influence: :unadvised,
        }))
      }
      else => {}
    }
  }
}

test "left alone, different twins settle each matter both ways" {
  lives = List.filled_by(30, seed => {
    var life = Life(seed)
    life.live_to(80)
    life
  })

  for matter in Matter.all {
    expect lives.count(life => life.chose(Choice { matter, is_yes: true })) >= 4
    expect lives.count(life => life.chose(Choice { matter, is_yes: false })) >= 4
  }
}

test "the operation lengthens a life" {
  var treated = Life(each(0..10))
  var untreated = copy treated
  treated.take_advice(Choice { matter: :operation, is_yes: true }, 99)
  untreated.take_advice(Choice { matter: :operation, is_yes: false }, 99)
  treated.live_to(100)
  untreated.live_to(100)
  expect (treated.died_on else 0) > (untreated.died_on else 0) + 3 * days_per_year
}

test "repeated advice doesn't add up, and contrary advice replaces it" {
  var life = Life(1)
  life.take_advice(Choice { matter: :house, is_yes: true }, 30)
  life.take_advice(Choice { matter: :house, is_yes: true }, 20)
  expect life.dilemma(:house).advice == 30
  life.take_advice(Choice { matter: :house, is_yes: false }, 5)
  expect life.dilemma(:house).advice == -5
}

test "advice changes nothing until its matter is settled, and then only its own way" {
  set_time_limit(120s)
  advice = Choice { matter: Matter.all[each(0..Matter.all.size)], is_yes: each(true, false) }
  var tipped = 0
  for seed in 0..12 {
    var alone = Life(seed), advised = Life(seed)
    advised.take_advice(advice, 40)
    while alone.dilemma(advice.matter).outcome is none and alone.died_on is none {
      expect advised.fortunes == alone.fortunes and advised.journal.size == alone.journal.size
      alone.pass_day()
      advised.pass_day()
    }

    is_tipped = advised.chose(advice) != alone.chose(advice)
    expect is_tipped == (advised.dilemma(advice.matter).outcome?.influence == :decisive)
    if is_tipped {
      expect advised.chose(advice)
      expect advised.journal.has(Entry {
        day: advised.day,
        event: :settled(advice.matter, Outcome { is_yes: advice.is_yes, influence: :decisive }),
      })

      tipped += 1
    }
  }

  expect tipped > 0
}
