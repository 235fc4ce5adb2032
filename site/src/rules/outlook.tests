import ../helpers/days { live_until, twin_on }
import ./life { Life }
import ./matters { yes }
import ./twin { Note }

test "advice that the pilot expects to be in time is, and advice that looks too late is too" {
  var twin = twin_on(birthday(30))
  heard = [twin.tell_news()]
  arrival_day = each(birthday(37) - 1, birthday(37))
  live_until(edit twin, arrival_day)
  twin.receive(0, Note { advice: yes(:marriage) })

  if twin.readings[0].verdict is :too_late(_) {
    expect outlook_for(:marriage, heard, arrival_day) == :too_late(birthday(37))
    expect outlook_for(:marriage, [heard[0], twin.tell_news()], arrival_day) == :settled(true)
  } else {
    expect outlook_for(:marriage, heard, arrival_day) == :in_time(birthday(37))
  }
}

expect [33, 34, 47, 48, 60, 61].map(age => guess(:operation, birthday(age)))
  == [:far_off, :coming, :coming, :open, :open, :past]

test "at 60, most twins haven't yet decided on the operation" {
  expect guess(:operation, birthday(60)) == :open
}

test "a matter is called settled just if it is for most twins, and far off only if for all" {
  lives = List.filled_by(200, seed => Life(seed))
  for matter in Matter.all {
    for age in 26..80 {
      for day in [birthday(age) - 1, birthday(age)] {
        settled = lives.count(life => life.dilemma(matter).closes <= day)
        expect (guess(matter, day) == :past) == (settled > lives.size / 2)
        if guess(matter, day) == :far_off {
          expect lives.all(life => life.dilemma(matter).opens - day >= 15 * 365)
        }
      }
    }
  }
}
