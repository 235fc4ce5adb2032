// Finds room for things on the map.
import ./camera

// A rectangle, whose middle is at x and y.
pub data Spot { x: F64, y: F64, width: F64, height: F64 }

// Things are kept this far apart, and moved by this much at a time.
const gap = 2.0

fn Spot.crowds(self, other: Spot) -> Bool {
  (@x - other.x).abs() < (@width + other.width) / 2.0 + gap
    and (@y - other.y).abs() < (@height + other.height) / 2.0 + gap
}

// Somewhere that a thing could go, and the direction in which it may slide from there.
pub data Way { from: Spot, across: F64 = 0.0, down: F64 = 0.0 }

// The clear spot that takes the least sliding. A tie goes to the earlier way.
pub fn nearest_clear(ways: [Way], taken: [Spot]) -> Spot {
  require not ways.is_empty()

  var slide = 0.0
  loop {
    for way in ways {
      spot = Spot {
        ..way.from,
        x: way.from.x + slide * way.across,
        y: way.from.y + slide * way.down,
      }

      if not taken.any(other => spot.crowds(other)) { return spot }
    }

    slide += gap
  }
}

// A name that's `drop` below the thing that it names, or above if that's negative.
pub data Label { text: Text, size: F64, spot: Spot, drop: F64 }

// Text can't be measured before it's drawn, so this allows for wide, bold letters.
pub fn Label.new(text: Str, size: F64, named: (F64, F64), drop: F64) -> Label {
  width = (0.55 * F64(text.char_count()) + 0.7) * size

  // The name of something that's near a side of the map is pulled in, so that it isn't cut off.
  x = if 0.0 <= named.0 <= camera.width {
    named.0.clamp(width / 2.0, camera.width - width / 2.0)
  } else {
    named.0
  }

  Label { text, size, spot: Spot { x, y: named.1 + drop, width, height: 1.2 * size }, drop }
}

// A label that's in the way goes to the other side of what it names, or else slides clear.
pub fn arrange(take labels: List<Label>, fixtures: [Spot]) -> List<Label> {
  var taken: List<Spot> = copy fixtures
  for edit label in labels {
    (usual, opposite) = (label.spot, Spot { ..label.spot, y: label.spot.y - 2.0 * label.drop })
    outward = if label.drop > 0.0 { 1.0 } else { -1.0 }
    ways = [
      Way { from: usual, down: outward },
      Way { from: usual, across: -1.0 },
      Way { from: usual, across: 1.0 },
      Way { from: opposite, down: -outward },
    ]
    label.spot = nearest_clear(ways, taken)
    taken.push(label.spot)
  }

  labels
}
