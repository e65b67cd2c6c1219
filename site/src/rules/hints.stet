// Chooses the next hint. It retraces the reasoning from the known generator, passing over whatever
// the player has right, so that it never builds on one of their mistakes.
import ./deduction { Deduction, is_sound }
import ./marks { Marks }
import ./solver { are_forced, deductions, write_all }
import ./supposition_search { next_deductions }
import ./town { Dials, Town }

// `basis` is the part of the player's work that the deduction may rely on.
pub data Hint { deduction: Deduction, basis: Marks }

// A sound hint follows from right marks that are on the map. No mistake of the player's can make it
// wrong.
pub spec fn Hint.is_sound_for(self, town: Town, marks: Marks) -> Bool {
  @deduction.follows_from(town, @basis) and @basis.are_shown_by(marks) and every answer: Dials {
    if town.is_solved_by(answer) { @deduction.is_true_of(answer) and @basis.are_true_of(answer) }
  }
}

// A good hint also says something that isn't on the map yet.
pub spec fn Hint.is_good_for(self, town: Town, marks: Marks) -> Bool {
  @is_sound_for(town, marks) and not @deduction.is_shown_by(marks)
}

pub fn Hint.is_supposition(self) -> Bool { @deduction is :lead(_, _, :supposing(_, _)) }

// Whether all the marks that it builds on are among these.
pub fn Hint.has_its_basis_in(self, marks: Marks) -> Bool {
  claim result == @basis.are_shown_by(marks)

  @basis.dials.all((junction, position) => marks.dials.get(junction) == position)
    and @basis.arrows.all(arrow => marks.shown_step(arrow) == arrow.gap)
}

pub fn next_hint(town: Town, marks: Marks) -> Hint? {
  require marks.dials.get(town.known) == town.known_position
  claim if result is some(hint) { hint.is_good_for(town, marks) }

  // It supposes only when the solver has no plain step left.
  claim if result is some(hint) and hint.deduction is :lead(_, _, :supposing(_, _)) {
    deductions(town, hint.basis).is_empty()
  }

  var basis = Marks.start(town)
  loop {
    invariant are_forced(basis, town) and basis.are_shown_by(marks)

    found = next_deductions(town, basis)
    already_made = found.filter(it => it.is_shown_by(marks))
    if already_made.is_empty() {
      deduction = found.first_where(it => corrects(it, marks)) else try found.first()
      prove every answer: Dials {
        if town.is_solved_by(answer) { deduction.is_true_of(answer) }
      } by {
        is_sound(deduction, town, basis, answer)
      }

      return Hint { deduction, basis }
    }

    write_all(already_made, town, edit basis)
  }
}

// Whether the player has marked something else in this deduction's place.
pub fn corrects(deduction: Deduction, marks: Marks) -> Bool {
  spec is_place_marked = match deduction {
    :lead(wire, _, _) => marks.shown_step(wire) is not none
    :count(wire, _) => marks.dials.has(wire.to)
  }

  claim result == (is_place_marked and not deduction.is_shown_by(marks))

  // A player whose marks are all right is never told that one is off.
  claim every answer: Dials {
    if marks.are_true_of(answer) and deduction.is_true_of(answer) { not result }
  }

  match deduction {
    :lead(wire, step, _) => marks.shown_step(wire) is some(shown) and shown != step
    :count(wire, position) => marks.dials.get(wire.to) is some(shown) and shown != position
  }
}
