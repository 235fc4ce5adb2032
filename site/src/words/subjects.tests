import ../helpers/days { live_until, twin_on }

// The subject of a letter that has the news of just these days.
fn subject_of(seed: Int, from: Int, to: Int) -> Text {
  var twin = twin_on(from - 1, seed)
  _ = twin.tell_news()
  live_until(edit twin, to)
  twins_subject(twin.tell_news(), :by_post(9), Cast(seed))
}

test "a subject names its big news, as well as what's asked and decided" {
  expect subject_of(1, 4172, 4172) == "Mom’s death · Asks about the old house"
  expect subject_of(1, 4380, 4380) == "The wedding · Decides about marriage"
  expect subject_of(1, 1733, 1733) == "The flood"
}

test "a refused proposal isn't a wedding" {
  expect subject_of(0, 4745, 4745) == "Decides about marriage"
}

test "the letter about a death names the big news that was left unfinished" {
  expect subject_of(0, 19_748, 19_748) == "Sad news · The broken hip"
}
