// Which part of space the map shows.
import ../rules/space { Point, in_light_years }

pub const width = 960.0
pub const height = 620.0

// x and y are the middle of the map, in light-years, and `scale` is its units for each of those.
pub data Camera { x: F64, y: F64, scale: F64 }

pub const whole_sky = Camera { x: -1.3, y: -0.6, scale: 15.8 }

pub fn Camera.framing(places: [Point]) -> Camera {
  (left, right) = extent(places.map(place => in_light_years(place.x)))
  (bottom, top) = extent(places.map(place => in_light_years(place.y)))
  scale = min((width - 260.0) / max(right - left, 4.0), (height - 220.0) / max(top - bottom, 4.0))
  Camera { x: (left + right) / 2.0, y: (bottom + top) / 2.0, scale }
}

fn extent(values: [F64]) -> (F64, F64) { (values.min() else 0.0, values.max() else 0.0) }

pub fn Camera.project(self, place: Point) -> (F64, F64) {
  (
    width / 2.0 + (in_light_years(place.x) - @x) * @scale,
    height / 2.0 - (in_light_years(place.y) - @y) * @scale,
  )
}

// Mixing the widths of the two views, and not their scales, keeps what's in both from sliding out.
pub fn Camera.toward(self, target: Camera, share: F64) -> Camera {
  Camera {
    x: @x + (target.x - @x) * share,
    y: @y + (target.y - @y) * share,
    scale: 1.0 / ((1.0 - share) / @scale + share / target.scale),
  }
}
