import ./space { Point, earth, light_day }

fn at(day: Int, light_days: Int) -> Mark {
  Mark { day, place: Point { x: light_days * light_day, y: 0 } }
}

test "a letter stays sealed until its light arrives, and is delivered once" {
  var post = Post<Text>()
  post.send(Mark { day: 2, place: earth }, "Hello")
  expect post.deliver(at(11, 10)).is_empty()
  expect post.letters[0].open() is none
  expect (post.traveling_count(), post.delivered_count()) == (1, 0)

  expect post.deliver(at(12, 10)) == [0]
  expect post.letters[0].open() == "Hello"
  expect post.deliver(at(13, 10)).is_empty()
  expect post.letters[0].arrived == at(12, 10)
  expect (post.traveling_count(), post.delivered_count()) == (0, 1)
}

test "letters can arrive together, or in another order than they were sent" {
  var post = Post<Text>()
  post.send(at(0, 50), "far")
  post.send(at(1, 4), "near")
  post.send(at(2, 3), "nearer")
  expect post.deliver(at(5, 0)) == [1, 2]
  expect post.deliver(at(50, 0)) == [0]
}
