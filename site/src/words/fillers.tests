test "a memory names the twin, whether or not the pilot has been back" {
  (never_back, back) = (PastHomecomings {}, PastHomecomings { last_day: 5440 })
  expect memory(1, "Mara", never_back)
    == "There’s a bench on the pier now, with Mara’s name on it. It’s tilted back, to face the sky."
  expect memory(12, "Mara", back).starts_with("We’ve come across a box that Mara left for you.")
}
