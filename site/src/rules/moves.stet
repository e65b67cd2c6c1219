// What a player can do to their marks.
import ./deduction { Deduction }
import ./grid { Junction }
import ./marks { Marks }
import ./phase { Position, Step }
import ./town { Town, Wire }
import ./walk { Landing }

pub type Move =
  | set_dial(Junction, Position)
  | set_dials(List<Landing>)
  | erase_dial(Junction)
  | toggle_maybe(Junction, Position)
  | draw_arrow(Wire, Step)
  | erase_arrow(Wire)
  | start_over
  | suppose
  | keep
  | drop

// While a trial is open, `before_trial` has the marks from when it opened.
pub fn Move.make(self, town: Town, edit marks: Marks, edit before_trial: Marks?) {
  proved require marks.dials.get(town.known) == town.known_position
  proved require is_proper_trial(before_trial, town, marks)
  claim is_proper_trial(before_trial, town, marks)

  // The known generator can't be moved or erased.
  claim marks.dials.get(town.known) == town.known_position

  // A stray click can't put the lights out.
  claim if town.is_solved_by(old marks.dials) and self is not :start_over {
    identical(marks, old marks)
  }

  // The move that lights the town leaves no arrow to disagree with its dials.
  claim if town.is_solved_by(marks.dials) { marks.arrows.is_empty() or identical(marks, old marks) }

  claim if self is :start_over { marks == Marks.start(town) }

  // A trial remembers the marks that it opened with, until one of four things ends it.
  claim if self is :keep | :drop | :start_over or town.is_solved_by(marks.dials) {
    before_trial is none
  } else if self is :suppose and old before_trial is none {
    identical(before_trial, some(old marks))
  } else {
    identical(before_trial, old before_trial)
  }

  claim if self is :suppose | :keep { identical(marks, old marks) }
  claim if self is :drop { identical(marks, old before_trial else old marks) }

  // Any other move leaves the rest of the player's work alone, unless it lights the town.
  claim every junction: Junction {
    @is_about_dial(junction) or marks.dials.get(junction) == (old marks.dials).get(junction)
  }

  claim town.is_solved_by(marks.dials) or every maybe: (Junction, Position) {
    @is_about_maybe(maybe) or marks.maybes.has(maybe) == (old marks.maybes).has(maybe)
  }

  claim town.is_solved_by(marks.dials) or every arrow: Wire {
    @is_about_arrow(arrow) or marks.arrows.has(arrow) == (old marks.arrows).has(arrow)
  }

  if town.is_solved_by(marks.dials) and self is not :start_over { return }
  match self {
    :set_dial(junction, _) | :erase_dial(junction) | :toggle_maybe(junction, _)
      if junction == town.known => {}
    :set_dial(junction, position) => marks.dials[junction] = position
    :set_dials(landings) => for landing in landings {
      if landing.junction != town.known { marks.dials[landing.junction] = landing.position }
    }
    :erase_dial(junction) => marks.erase_dial(junction)
    :toggle_maybe(junction, position) => marks.toggle_maybe(junction, position)
    :draw_arrow(wire, step) => marks.draw_arrow(wire, step)
    :erase_arrow(wire) => marks.erase_arrow(wire)
    :start_over => (marks, before_trial) = (Marks.start(town), none)
    :suppose => if before_trial is none { before_trial = copy marks }
    :keep => before_trial = none
    :drop => if before_trial.take() is some(before) { marks = before }
  }

  // The dials now tell which way every meter points, even where the player's arrow was wrong.
  if town.is_solved_by(marks.dials) { (marks, before_trial) = (Marks { dials: marks.dials }, none) }
}

// Only an unlit town has a trial, and Drop neither lights it nor moves its known generator.
pub spec fn is_proper_trial(before_trial: Marks?, town: Town, marks: Marks) -> Bool {
  if before_trial is some(before) {
    before.dials.get(town.known) == town.known_position
      and not town.is_solved_by(before.dials)
      and not town.is_solved_by(marks.dials)
  }
}

spec fn Move.is_about_dial(self, junction: Junction) -> Bool {
  match self {
    :set_dial(named, _) | :erase_dial(named) | :toggle_maybe(named, _) => junction == named
    :set_dials(landings) => landings.any(landing => landing.junction == junction)
    else => self is :start_over | :drop
  }
}

spec fn Move.is_about_maybe(self, maybe: (Junction, Position)) -> Bool {
  match self {
    :erase_dial(junction) => maybe.0 == junction
    :toggle_maybe(junction, position) => maybe == (junction, position)
    else => self is :start_over | :drop
  }
}

spec fn Move.is_about_arrow(self, arrow: Wire) -> Bool {
  match self {
    :draw_arrow(wire, _) | :erase_arrow(wire) => arrow == wire or arrow == wire.reversed()
    else => self is :start_over | :drop
  }
}

// A click on a meter points it forward, then backward, and then neither way. Between two dials that
// are set there's nothing to choose, so a click only erases an arrow that disagrees with them.
pub fn meter_click(wire: Wire, marks: Marks) -> Move? {
  if marks.is_faulty(wire) { return :erase_arrow(wire) }
  if wire.gap == 0 or wire.fits(marks.dials) { return none }
  step = marks.arrow_step(wire) else return :draw_arrow(wire, wire.gap)
  if step > 0 { :draw_arrow(wire, -step) } else { :erase_arrow(wire) }
}

pub fn pencil_in(deduction: Deduction) -> Move {
  match deduction {
    :lead(wire, step, _) => :draw_arrow(wire, step)
    :count(wire, position) => :set_dial(wire.to, position)
  }
}
