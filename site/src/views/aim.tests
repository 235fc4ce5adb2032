fn at(x: F64, y: F64) -> Position { Position { x, y } }

const line = Beam {
  letter: :from_twin(0),
  from: at(0.0, 0.0),
  to: at(100.0, 0.0),
  is_traveling: false,
}

expect target_at(at(0.0, 0.0), [], []) is none

test "a line is in reach beside it and just past its ends, and no further along" {
  (x, y, is_in_reach) = each(
    (50.0, 5.0, true),
    (50.0, -5.1, false),
    (104.0, 0.0, true),
    (106.0, 0.0, false),
    (-6.0, 0.0, false),
  )
  expect (target_at(at(x, y), [], [line]) == :beam(line)) == is_in_reach
}

test "a letter that has only just been sent can be opened" {
  sent = Beam { letter: :from_pilot(0), from: at(50.0, 4.0), to: at(50.0, 4.0), is_traveling: true }
  expect target_at(at(50.0, 3.0), [], [line, sent]) == :beam(sent)
}

test "a dot that's in reach comes before a line that's nearer" {
  dot = Dot {
    crossing: Crossing { from_twin: 0, from_pilot: 0 },
    middle: at(50.0, 0.0),
    radius: 4.5,
  }

  expect target_at(at(58.5, 0.0), [dot], [line]) == :dot(dot)
  expect target_at(at(58.6, 0.0), [dot], [line]) == :beam(line)
}
