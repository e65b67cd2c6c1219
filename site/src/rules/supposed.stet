// Which of the player's marks are only supposed.
import ./grid { Junction }
import ./marks { Marks }
import ./phase { Position }
import ./town { Wire }

// The marks on the map and, if a trial is open, those from when it opened.
pub data Supposed { marks: Marks, before_trial: Marks? }

pub fn Supposed.has_dial(self, junction: Junction) -> Bool {
  @before_trial is some(before)
    and @marks.dials.get(junction) is some(position)
    and before.dials.get(junction) != position
}

pub fn Supposed.has_maybe(self, junction: Junction, position: Position) -> Bool {
  @before_trial is some(before)
    and @marks.maybes_at(junction).has(position)
    and not before.maybes.has((junction, position))
}

// A meter that's pointed by its two dials shows an arrow too.
pub fn Supposed.has_arrow(self, wire: Wire) -> Bool {
  @before_trial is some(before)
    and @marks.shown_step(wire) is some(step)
    and before.shown_step(wire) != step
}
