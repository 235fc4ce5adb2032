// The geometry that the claims about light rest on.
part of space

// Nothing that goes by way of `b` beats light that goes straight.
pub proof fn no_shortcut(a: Mark, b: Mark, c: Mark) {
  require in_light_cone(a, b) and in_light_cone(b, c)
  claim in_light_cone(a, c)

  triangle_inequality(
    a.place.x - b.place.x,
    a.place.y - b.place.y,
    (b.day - a.day) * light_day,
    b.place.x - c.place.x,
    b.place.y - c.place.y,
    (c.day - b.day) * light_day,
  )
}

pub proof fn triangle_inequality(x: Int, y: Int, r: Int, u: Int, v: Int, s: Int) {
  require r >= 0 and x * x + y * y <= r * r
  require s >= 0 and u * u + v * v <= s * s
  claim (x + u) * (x + u) + (y + v) * (y + v) <= (r + s) * (r + s)

  (dot, cross) = (x * u + y * v, x * v - y * u)

  // By Lagrange's identity, the dot product is no more than the product of the lengths.
  prove dot * dot + cross * cross == (x * x + y * y) * (u * u + v * v)
  mul_monotonic(x * x + y * y, r * r, u * u + v * v)
  mul_monotonic(u * u + v * v, s * s, r * r)
  smaller_square(dot, r * s)
}

proof fn smaller_square(a: Int, b: Int) {
  require b >= 0 and a * a <= b * b
  claim -b <= a <= b
}

pub proof fn larger_square(a: Int, b: Int) {
  require -b <= a <= b
  claim a * a <= b * b
}

proof fn rounded_step(from: Int, to: Int, done: Int, steps: Int) {
  require steps > 0
  claim ((along(from, to, done, steps) - along(from, to, done + 1, steps)).abs() - 1) * steps
    <= (from - to).abs()
}

proof fn scaled_down(x: Int, y: Int, across: Int, up: Int, steps: Int, pace: Int) {
  require steps > 0 and 0 <= x and x * steps <= across and 0 <= y and y * steps <= up
  require across * across + up * up <= (steps * pace) * (steps * pace)
  claim x * x + y * y <= pace * pace

  prove (x * steps) * (x * steps) <= across * across
  prove (y * steps) * (y * steps) <= up * up
}

// A line that's covered at 2 less than light's pace is no faster than light on any day, however
// that day's ends are rounded.
pub proof fn rounding_keeps_below_light(
  from: Point,
  to: Point,
  done: Int,
  steps: Int,
  here: Point,
  next: Point,
) {
  require steps > 0
    and squared_gap(from, to) <= (steps * (light_day - 2)) * (steps * (light_day - 2))
  require here.x == along(from.x, to.x, done, steps) and here.y == along(from.y, to.y, done, steps)
  require next.x == along(from.x, to.x, done + 1, steps)
    and next.y == along(from.y, to.y, done + 1, steps)
  claim squared_gap(here, next) <= light_day * light_day

  (x, y) = (max((here.x - next.x).abs() - 1, 0), max((here.y - next.y).abs() - 1, 0))

  // Rounding adds at most 1 to the step across,
  rounded_step(from.x, to.x, done, steps)

  // and at most 1 to the step up.
  rounded_step(from.y, to.y, done, steps)
  scaled_down(x, y, (from.x - to.x).abs(), (from.y - to.y).abs(), steps, light_day - 2)
  triangle_inequality(x, y, light_day - 2, 1, 1, 2)
  larger_square(here.x - next.x, x + 1)
  larger_square(here.y - next.y, y + 1)
}
