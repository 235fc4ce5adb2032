const five_days_out = Point { x: -3 * light_day, y: 4 * light_day }

expect distance(earth, five_days_out) == 5 * light_day
expect distance(earth, Point { x: 1, y: 1 }) == 2
expect between(earth, five_days_out, 1, 4) == Point { x: -3 * light_day / 4, y: light_day }

test "light takes five days to go five light-days, and never goes back in time" {
  flash = Mark { day: 10, place: earth }
  expect not light_reaches(flash, Mark { day: 14, place: five_days_out })
  expect light_reaches(flash, Mark { day: 15, place: five_days_out })
  expect not light_reaches(flash, Mark { day: 5, place: five_days_out })
}

test "a flash is seen on Earth on the first day that light allows" (day: u16, x: i16, y: i16) {
  flash = Mark { day, place: Point { x, y } }
  seen = flash.seen_on_earth()
  expect light_reaches(flash, Mark { day: seen, place: earth })
  expect not light_reaches(flash, Mark { day: seen - 1, place: earth })
}
