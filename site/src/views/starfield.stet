// Faint stars, to go behind a drawing.
import random

data Speck { x: F64, y: F64, brightness: F64 }

const specks = scatter(150)

fn scatter(count: Size) -> List<Speck> {
  var rng = random.new(11)
  List.filled_by(count, _ => Speck { x: rng.float(), y: rng.float(), brightness: rng.float() })
}

pub view Starfield(width: F64, height: F64) {
  <g fill="#dfe6ff">
    for i, speck in specks key i {
      <circle
        cx={speck.x * width}
        cy={speck.y * height}
        r={0.4 + speck.brightness * 0.8}
        opacity={0.12 + speck.brightness * 0.4}
      />
    }
  </g>
}
