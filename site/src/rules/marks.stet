// What has been pencilled on a town, by a player or by the reasoning behind the hints.
import ./phase { Step }
import ./town { Dials, Town, Wire }

// An arrow is a wire that's walked toward the generator that leads.
pub data Marks { dials: Dials = Map(), arrows: Set<Wire> = Set() }

// How a town starts, with only its known generator set.
pub fn Marks.start(town: Town) -> Marks {
  var marks = Marks {}
  marks.dials[town.known] = town.known_position
  marks
}

// The step along a wire that its arrow gives. A wire with no gap needs no arrow.
pub fn Marks.arrow_step(self, wire: Wire) -> Step? {
  if wire.gap == 0 { return 0 }
  match (@arrows.has(wire), @arrows.has(wire.reversed())) {
    (true, false) => wire.gap
    (false, true) => -wire.gap
    else => none
  }
}

// The step that the page shows along a wire. Without an arrow, two dials that suit the meter tell
// it.
pub fn Marks.shown_step(self, wire: Wire) -> Step? {
  if @arrow_step(wire) is some(step) { return step }
  if wire.fits(@dials) { wire.step_in(@dials) } else { none }
}

pub fn Marks.erase_arrow(edit self, wire: Wire) {
  @arrows.swap_remove(wire)
  @arrows.swap_remove(wire.reversed())
}

// Draws the arrow that makes the walk along `wire` go the way of `step`.
pub fn Marks.draw_arrow(edit self, wire: Wire, step: Step) {
  @erase_arrow(wire)
  if step > 0 { @arrows.add(wire) }
  if step < 0 { @arrows.add(wire.reversed()) }
}

// Whether every one of these marks is right, if `answer` is where the generators really stand.
pub spec fn Marks.are_true_of(self, answer: Dials) -> Bool {
  (every junction, position in @dials { answer.get(junction) == position })
    and (every arrow in @arrows { arrow.fits(answer) and arrow.step_in(answer) == arrow.gap })
}

pub spec fn Marks.are_shown_by(self, shown: Marks) -> Bool {
  (every junction, position in @dials { shown.dials.get(junction) == position })
    and (every arrow in @arrows { shown.shown_step(arrow) == arrow.gap })
}
