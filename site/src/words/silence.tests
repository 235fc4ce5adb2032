test "a homecoming is recent until the day that it's six years old" {
  past = PastHomecomings { last_day: 1000 }
  expect was_home_lately(1000 + 2189, past) and not was_home_lately(1000 + 2190, past)
  expect not was_home_lately(1, PastHomecomings {})
}
