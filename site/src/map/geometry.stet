// Where things are in the drawings, in the units of their viewBoxes.
import math { tau }
import ../rules/grid { Junction }
import ../rules/phase { Position, advance }
import ../rules/town { Wire }

// The distance between neighboring junctions.
pub const pitch = 100

pub data Point { x: F64, y: F64 }
pub Point is vector

pub fn Point.length(self) -> F64 { (@x * @x + @y * @y).sqrt() }

// The position that lies this way from a dial's center.
pub fn Point.nearest_position(self) -> Position {
  advance(0, (@x.atan2(-@y) / tau * 12.0).round().to_int_clamped(-6, 6))
}

pub fn Point.text(self) -> Text { "{@x.to_fixed(2)} {@y.to_fixed(2)}" }

// The point that's `steps` clockwise from the top of a dial, whose center is the origin.
pub fn on_dial(steps: F64, radius: F64) -> Point {
  angle = steps / 12.0 * tau
  Point { x: radius * angle.sin(), y: -radius * angle.cos() }
}

// A path with a stroke at each of the twelve positions.
pub fn ticks(inner: F64, outer: F64) -> Text {
  List
    .filled_by(12, i => "M{on_dial(F64(i), inner).text()}L{on_dial(F64(i), outer).text()}")
    .join("")
}

pub fn at_junction(junction: Junction) -> Text {
  "translate({junction.column * pitch} {junction.row * pitch})"
}

pub fn at_middle(wire: Wire) -> Text {
  x = (wire.from.column + wire.to.column) * pitch / 2
  y = (wire.from.row + wire.to.row) * pitch / 2
  "translate({x} {y})"
}

// The degrees by which to turn something that points right, so that it points at the wire's leader.
pub fn heading(wire: Wire, step: Int) -> Int {
  (ahead, behind) = (wire.leader(step), wire.leader(-step))
  is_backward = ahead.column < behind.column or ahead.row < behind.row
  (if wire.from.row == wire.to.row { 0 } else { 90 }) + (if is_backward { 180 } else { 0 })
}
