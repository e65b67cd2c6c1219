// What a player can do to their marks.
import ./grid { Junction }
import ./marks { Marks }
import ./phase { Position }
import ./town { Town }

pub type Move =
  | set_dial(Junction, Position)
  | erase_dial(Junction)
  | toggle_maybe(Junction, Position)
  | start_over

pub fn Move.make(self, town: Town, edit marks: Marks) {
  // The known generator can't be moved or erased.
  claim if old marks.dials.get(town.known) == town.known_position {
    marks.dials.get(town.known) == town.known_position
  }

  // A stray click can't put the lights out.
  claim if town.is_solved_by(old marks.dials) and self is not :start_over {
    identical(marks, old marks)
  }

  if town.is_solved_by(marks.dials) and self is not :start_over { return }
  match self {
    :set_dial(junction, _) | :erase_dial(junction) | :toggle_maybe(junction, _)
      if junction == town.known => {}
    :set_dial(junction, position) => marks.dials[junction] = position
    :erase_dial(junction) => marks.erase_dial(junction)
    :toggle_maybe(junction, position) => marks.toggle_maybe(junction, position)
    :start_over => marks = Marks.start(town)
  }
}
