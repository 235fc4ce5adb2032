// Works out what the pointer is aimed at on the chart. The browser would pick whatever was drawn
// last, and not what's nearest.
import ../rules/crossings { Crossing }
import ../rules/mail { Mail }

// These are in the drawing's units, so they grow with the zoom. A dot's is counted from its edge.
const dots_reach = 4.0
const beams_reach = 5.0

pub data Position { x: F64, y: F64 }

pub data Dot { key crossing: Crossing, middle: Position, radius: F64 }

pub data Beam { key letter: Mail, from: Position, to: Position, is_traveling: Bool }

pub type Target = dot(Dot) | beam(Beam)

// A dot that's in reach comes before any line.
pub fn target_at(pointer: Position, dots: [Dot], beams: [Beam]) -> Target? {
  if dots.min_by(it => gap(pointer, it.middle)) is some(dot)
      and gap(pointer, dot.middle) <= dot.radius + dots_reach {
    return :dot(dot)
  }

  beam = try beams.min_by(it => it.gap_to(pointer))
  if beam.gap_to(pointer) <= beams_reach { :beam(beam) } else { none }
}

fn gap(a: Position, b: Position) -> F64 { (a.x - b.x).hypot(a.y - b.y) }

fn Beam.gap_to(self, pointer: Position) -> F64 {
  // A letter that was sent today has no length yet.
  if @from == @to { return gap(pointer, @from) }

  (across, down) = (@to.x - @from.x, @to.y - @from.y)
  along = (pointer.x - @from.x) * across + (pointer.y - @from.y) * down
  share = (along / (across * across + down * down)).clamp(0.0, 1.0)
  gap(pointer, Position { x: @from.x + share * across, y: @from.y + share * down })
}
