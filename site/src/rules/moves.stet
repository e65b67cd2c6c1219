// What a player can do to their marks.
import ./deduction { Deduction }
import ./grid { Junction }
import ./marks { Marks }
import ./phase { Position, Step }
import ./town { Town, Wire }
import ./walk { Landing }
import ./work { Work }

pub type Move =
  | set_dial(Junction, Position)
  | set_dials(List<Landing>)
  | erase_dial(Junction)
  | toggle_maybe(Junction, Position)
  | draw_arrow(Wire, Step)
  | erase_arrow(Wire)
  | start_over
  | suppose
  | keep
  | drop

pub fn Move.make(self, town: Town, edit work: Work) {
  proved require work.is_proper_for(town)
  claim work.is_proper_for(town)  // So the known generator can't be moved or erased.

  // A stray click can't put the lights out.
  claim if town.is_solved_by(old work.marks.dials) and self is not :start_over {
    identical(work.marks, old work.marks)
  }

  // The move that lights the town leaves no arrow to disagree with its dials.
  claim if town.is_solved_by(work.marks.dials) {
    work.marks.arrows.is_empty() or identical(work.marks, old work.marks)
  }

  claim if self is :start_over { work.marks == Marks.start(town) }

  // A trial remembers the marks that it opened with, until one of four things ends it.
  claim if self is :keep | :drop | :start_over or town.is_solved_by(work.marks.dials) {
    work.before_trial is none
  } else if self is :suppose and old work.before_trial is none {
    identical(work.before_trial, some(old work.marks))
  } else {
    identical(work.before_trial, old work.before_trial)
  }

  claim if self is :suppose | :keep { identical(work.marks, old work.marks) }
  claim if self is :drop {
    identical(work.marks, old work.before_trial else old work.marks)
  }

  // Any other move leaves the rest of the player's marks alone, unless it lights the town.
  claim every junction: Junction {
    @is_about_dial(junction)
      or work.marks.dials.get(junction) == (old work.marks.dials).get(junction)
  }

  claim town.is_solved_by(work.marks.dials) or every maybe: (Junction, Position) {
    @is_about_maybe(maybe) or work.marks.maybes.has(maybe) == (old work.marks.maybes).has(maybe)
  }

  claim town.is_solved_by(work.marks.dials) or every arrow: Wire {
    @is_about_arrow(arrow) or work.marks.arrows.has(arrow) == (old work.marks.arrows).has(arrow)
  }

  if town.is_solved_by(work.marks.dials) and self is not :start_over { return }
  match self {
    :set_dial(junction, _) | :erase_dial(junction) | :toggle_maybe(junction, _)
      if junction == town.known => {}
    :set_dial(junction, position) => work.marks.dials[junction] = position
    :set_dials(landings) => for landing in landings {
      if landing.junction != town.known { work.marks.dials[landing.junction] = landing.position }
    }
    :erase_dial(junction) => work.marks.erase_dial(junction)
    :toggle_maybe(junction, position) => work.marks.toggle_maybe(junction, position)
    :draw_arrow(wire, step) => work.marks.draw_arrow(wire, step)
    :erase_arrow(wire) => work.marks.erase_arrow(wire)
    :start_over => work = Work.start(town)
    :suppose => if not work.is_in_trial() { work.before_trial = copy work.marks }
    :keep => work.before_trial = none
    :drop => if work.before_trial.take() is some(before) { work.marks = before }
  }

  // The dials now tell which way every meter points, even where the player's arrow was wrong.
  if town.is_solved_by(work.marks.dials) {
    work = Work { marks: Marks { dials: work.marks.dials } }
  }
}

spec fn Move.is_about_dial(self, junction: Junction) -> Bool {
  match self {
    :set_dial(named, _) | :erase_dial(named) | :toggle_maybe(named, _) => junction == named
    :set_dials(landings) => landings.any(landing => landing.junction == junction)
    else => self is :start_over | :drop
  }
}

spec fn Move.is_about_maybe(self, maybe: (Junction, Position)) -> Bool {
  match self {
    :erase_dial(junction) => maybe.0 == junction
    :toggle_maybe(junction, position) => maybe == (junction, position)
    else => self is :start_over | :drop
  }
}

spec fn Move.is_about_arrow(self, arrow: Wire) -> Bool {
  match self {
    :draw_arrow(wire, _) | :erase_arrow(wire) => arrow == wire or arrow == wire.reversed()
    else => self is :start_over | :drop
  }
}

// A click on a meter points it forward, then backward, and then neither way. Between two dials that
// are set there's nothing to choose, so a click only erases an arrow that disagrees with them.
pub fn meter_click(wire: Wire, marks: Marks) -> Move? {
  if marks.is_faulty(wire) { return :erase_arrow(wire) }
  if wire.gap == 0 or wire.fits(marks.dials) { return none }
  step = marks.arrow_step(wire) else return :draw_arrow(wire, wire.gap)
  if step > 0 { :draw_arrow(wire, -step) } else { :erase_arrow(wire) }
}

pub fn pencil_in(deduction: Deduction) -> Move {
  match deduction {
    :lead(wire, step, _) => :draw_arrow(wire, step)
    :count(wire, position) => :set_dial(wire.to, position)
  }
}
