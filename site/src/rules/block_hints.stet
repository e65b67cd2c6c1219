// Chooses the hint for one block. Like any hint, it never builds on one of the player's mistakes.
import ./deduction { Deduction, is_sound }
import ./hints { Hint }
import ./marks { Marks }
import ./solver { are_forced, deductions, write_all }
import ./supposition_search { next_deductions }
import ./town { Dials, Town }

pub fn block_hint(index: Size, town: Town, marks: Marks) -> Hint? {
  claim if result is some(hint) { hint.is_good_for(town, marks) }

  // It's about a meter of this block, and neither counts nor supposes.
  claim if result is some(hint) {
    hint.deduction is :lead(wire, _, conflict)
      and conflict is not :supposing(_, _)
      and (town.blocks[index].wires.has(wire) or town.blocks[index].wires.has(wire.reversed()))
  }

  // It takes the first meter that the solver has news of, and the block's own loop if it can.
  spec news = deductions(town, retraced_marks(town, marks)).filter(it => not it.is_shown_by(marks))
  spec first = town.blocks[index].wires.first_where(wire => news.any(it => it.points(wire)))
  claim (result is none) == (first is none)
  claim if result is some(hint) and first is some(wire) {
    hint.deduction.points(wire)
      and hint.deduction.argues_from(index)
        == news.any(it => it.points(wire) and it.argues_from(index))
  }

  basis = retraced_marks(town, marks)
  found = deductions(town, basis).filter(it => not it.is_shown_by(marks))
  wire = try town.blocks[index].wires.first_where(side => found.any(it => it.points(side)))
  choices = found.filter(it => it.points(wire))
  deduction = choices.first_where(it => it.argues_from(index)) else choices[0]
  prove found.has(deduction) and deductions(town, basis).has(deduction)
  prove deduction.is_plain_step(town, basis) and deduction.follows_from(town, basis)
  prove every answer: Dials {
    if town.is_solved_by(answer) { deduction.is_true_of(answer) }
  } by {
    is_sound(deduction, town, basis, answer)
  }

  Hint { deduction, basis }
}

// The player's marks that can be reasoned out from the known generator, by way of their other
// marks. They may have counted along an arrow in their head, and left its dial blank.
fn retraced_marks(town: Town, marks: Marks) -> Marks {
  claim are_forced(result, town) and result.are_shown_by(marks)

  var retraced = Marks.start(town)
  loop {
    invariant are_forced(retraced, town)

    made = next_deductions(town, retraced).filter(it => it is :count(_, _) or it.is_shown_by(marks))
    if made.is_empty() { break }
    write_all(made, town, edit retraced)
  }

  retraced.part_shown_by(marks)
}
