// Space is a plane, with Earth at rest in the middle. Lengths are whole numbers, so no rounding
// decides whether light has reached someone.
import ./calendar { days_per_year }

part proofs/space

// The fastest ship covers 2 less than this in a day. That margin has to be more than the √2 that
// rounding its place can add, or it would outrun light.
pub const light_day = 2000
pub const light_year = light_day * days_per_year

pub data Point { x: Int, y: Int }

pub const earth = Point { x: 0, y: 0 }

// When and where something happened.
pub data Mark { day: Int, place: Point }

pub spec fn squared_gap(a: Point, b: Point) -> Int {
  (a.x - b.x) * (a.x - b.x) + (a.y - b.y) * (a.y - b.y)
}

// Whether a flash at `from` has had time to get to `to`. The claims about letters rest on this.
pub spec fn in_light_cone(from: Mark, to: Mark) -> Bool {
  opaque
  reach = (to.day - from.day) * light_day
  reach >= 0 and reach * reach >= squared_gap(from.place, to.place)
}

pub fn light_reaches(from: Mark, to: Mark) -> Bool {
  claim result == in_light_cone(from, to)

  reach = (to.day - from.day) * light_day
  reach >= 0 and reach * reach >= squared_distance(from.place, to.place)
}

fn squared_distance(a: Point, b: Point) -> Int {
  (across, up) = (a.x - b.x, a.y - b.y)
  across * across + up * up
}

// The distance is rounded up.
pub fn distance(a: Point, b: Point) -> Int {
  claim result >= 0 and squared_gap(a, b) <= result * result
  claim result == 0 or (result - 1) * (result - 1) < squared_gap(a, b)

  squared = squared_distance(a, b)
  root = squared.isqrt()
  if root * root == squared { root } else { root + 1 }
}

// The first day on which light from this mark has reached Earth.
pub fn Mark.seen_on_earth(self) -> Int {
  claim in_light_cone(self, Mark { day: result, place: earth })
  claim every day: Int {
    day >= result or not in_light_cone(self, Mark { day, place: earth })
  }

  @day + distance(@place, earth).ceil_div(light_day)
}

// The point that's `done` steps along a straight line of `steps`.
pub fn between(from: Point, to: Point, done: Int, steps: Int) -> Point {
  require steps > 0
  claim result.x == along(from.x, to.x, done, steps)
  claim result.y == along(from.y, to.y, done, steps)

  left = steps - done
  Point { x: (from.x * left + to.x * done) / steps, y: (from.y * left + to.y * done) / steps }
}

pub spec fn along(from: Int, to: Int, done: Int, steps: Int) -> Int {
  require steps > 0

  (from * steps + (to - from) * done) / steps
}

pub fn in_light_years(length: Int) -> F64 { F64(length) / F64(light_year) }
