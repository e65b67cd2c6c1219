// A player's work on one town, which is all that a move can change.
import ./grid { Junction }
import ./marks { Marks }
import ./phase { Position }
import ./town { Town, Wire }

// `marks` are on the map. While a trial is open, `before_trial` has the marks from when it opened,
// which Drop brings back.
pub data Work { marks: Marks, before_trial: Marks? = none }

pub fn Work.start(town: Town) -> Work { Work { marks: Marks.start(town) } }

pub fn Work.is_in_trial(self) -> Bool { @before_trial is not none }

// Whether there's more than the known generator, now or after Drop.
pub fn Work.is_begun(self) -> Bool {
  @marks.are_begun() or (@before_trial?.are_begun() else false)
}

// The known generator is in its place. Only an unlit town has a trial, and Drop neither lights it
// nor moves that generator.
pub spec fn Work.is_proper_for(self, town: Town) -> Bool {
  is_known_in_place = @marks.dials.get(town.known) == town.known_position
  before = @before_trial else return is_known_in_place
  is_known_in_place
    and before.dials.get(town.known) == town.known_position
    and not town.is_solved_by(before.dials)
    and not town.is_solved_by(@marks.dials)
}

// A mark is supposed if it differs from what was there when the trial opened.
pub fn Work.supposes_dial(self, junction: Junction) -> Bool {
  @before_trial is some(before)
    and @marks.dials.get(junction) is some(position)
    and before.dials.get(junction) != position
}

pub fn Work.supposes_maybe(self, junction: Junction, position: Position) -> Bool {
  @before_trial is some(before)
    and @marks.maybes_at(junction).has(position)
    and not before.maybes.has((junction, position))
}

// A meter that's pointed by its two dials shows an arrow too.
pub fn Work.supposes_arrow(self, wire: Wire) -> Bool {
  @before_trial is some(before)
    and @marks.shown_step(wire) is some(step)
    and before.shown_step(wire) != step
}
