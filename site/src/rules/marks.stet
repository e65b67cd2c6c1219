// What has been pencilled on a town, by a player or by the reasoning behind the hints.
import ./grid { Junction }
import ./phase { Position, Step, numeral }
import ./town { Dials, Town, Wire }

// An arrow is a wire that's walked toward the generator that leads. Maybes are the player's own
// reminders, which no rule reads.
pub data Marks {
  dials: Dials = Map(),
  arrows: Set<Wire> = Set(),
  maybes: Set<(Junction, Position)> = Set(),
}

// How a town starts, with only its known generator set.
pub fn Marks.start(town: Town) -> Marks {
  var marks = Marks {}
  marks.dials[town.known] = town.known_position
  marks
}

// Whether there's more than the known generator. It doesn't ask for the town, since planning a
// hundred of those would take seconds.
pub fn Marks.are_begun(self) -> Bool {
  claim every town: Town {
    if @dials.get(town.known) == town.known_position { result == (self != Marks.start(town)) }
  }

  @dials.size > 1 or not @arrows.is_empty() or not @maybes.is_empty()
}

// Setting a dial only hides its maybes, so that a player can try one and then go back.
pub fn Marks.maybes_at(self, junction: Junction) -> List<Position> {
  if @dials.has(junction) { return [] }
  @maybes.keys().filter(maybe => maybe.0 == junction).map(maybe => maybe.1).sorted_by(numeral)
}

pub fn Marks.toggle_maybe(edit self, junction: Junction, position: Position) {
  // The maybe would be hidden if its dial stayed set.
  claim not @dials.has(junction)

  was_shown = @maybes_at(junction).has(position)
  @dials.swap_remove(junction)
  if was_shown {
    @maybes.swap_remove((junction, position))
  } else {
    @maybes.add((junction, position))
  }
}

// Erases a dial's position, or its maybes if it has none.
pub fn Marks.erase_dial(edit self, junction: Junction) {
  if @dials.swap_remove(junction) is none { @maybes.retain(maybe => maybe.0 != junction) }
}

// Whether a wire's two dials are set, and disagree with its meter or its arrow.
pub fn Marks.is_faulty(self, wire: Wire) -> Bool {
  claim if @dials.has(wire.from) and @dials.has(wire.to) { result or wire.fits(@dials) }

  @dials.has(wire.from) and @dials.has(wire.to) and @shown_step(wire) != wire.step_in(@dials)
}

// The step along a wire that its arrow gives. A wire with no gap needs no arrow.
pub fn Marks.arrow_step(self, wire: Wire) -> Step? {
  if wire.gap == 0 { return 0 }
  match (@arrows.has(wire), @arrows.has(wire.reversed())) {
    (true, false) => wire.gap
    (false, true) => -wire.gap
    else => none
  }
}

// The step that the page shows along a wire. Without an arrow, two dials that suit the meter tell
// it.
pub fn Marks.shown_step(self, wire: Wire) -> Step? {
  if @arrow_step(wire) is some(step) { return step }
  if wire.fits(@dials) { wire.step_in(@dials) } else { none }
}

pub fn Marks.erase_arrow(edit self, wire: Wire) {
  @arrows.swap_remove(wire)
  @arrows.swap_remove(wire.reversed())
}

// Draws the arrow that makes the walk along `wire` go the way of `step`.
pub fn Marks.draw_arrow(edit self, wire: Wire, step: Step) {
  @erase_arrow(wire)
  if step > 0 { @arrows.add(wire) }
  if step < 0 { @arrows.add(wire.reversed()) }
}

pub fn Marks.with_arrow(take self, wire: Wire, step: Step) -> Marks {
  @draw_arrow(wire, step)
  self
}

// Whether every one of these marks is right, if `answer` is where the generators really stand.
pub spec fn Marks.are_true_of(self, answer: Dials) -> Bool {
  (every junction, position in @dials { answer.get(junction) == position })
    and (every arrow in @arrows { arrow.fits(answer) and arrow.step_in(answer) == arrow.gap })
}

pub spec fn Marks.are_shown_by(self, shown: Marks) -> Bool {
  (every junction, position in @dials { shown.dials.get(junction) == position })
    and (every arrow in @arrows { shown.shown_step(arrow) == arrow.gap })
}

pub fn Marks.part_shown_by(take self, shown: Marks) -> Marks {
  claim result.are_shown_by(shown)
  claim every answer: Dials {
    if (old self).are_true_of(answer) { result.are_true_of(answer) }
  }

  @dials.retain((junction, position) => shown.dials.get(junction) == position)
  @arrows.retain(arrow => shown.shown_step(arrow) == arrow.gap)
  self
}

// So a meter is red only if some mark is wrong.
pub proof fn right_marks_show_right_steps(marks: Marks, wire: Wire, answer: Dials) {
  require marks.are_true_of(answer) and wire.fits(answer)
  claim if marks.shown_step(wire) is some(step) { step == wire.step_in(answer) }
  claim not marks.is_faulty(wire)
}
