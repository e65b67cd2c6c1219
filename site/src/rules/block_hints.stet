// Chooses the hint for one block. Like any hint, it never builds on one of the player's mistakes.
import ./deduction { Deduction }
import ./hints { Hint }
import ./marks { Marks }
import ./solver { are_forced, deductions, write_all }
import ./supposition { next_deductions }
import ./town { Town }

pub fn block_hint(index: Size, town: Town, marks: Marks) -> Hint? {
  basis = retraced_work(town, marks)
  news = deductions(town, basis).filter(it => not it.is_shown_by(marks))
  for wire in town.blocks[index].wires {
    choices = news.filter(it => it.points(wire))
    easiest = choices.first() else continue
    deduction = choices.first_where(it => it.argues_from(index)) else easiest
    return Hint { deduction, basis }
  }

  none
}

// The player's marks that can be reasoned out from the known generator, by way of their other
// marks. They may have counted along an arrow in their head, and left its dial blank.
fn retraced_work(town: Town, marks: Marks) -> Marks {
  var work = Marks.start(town)
  loop {
    made = next_deductions(town, work).filter(it => it is :count(_, _) or it.is_shown_by(marks))
    if made.is_empty() { break }
    write_all(made, town, edit work)
  }

  work.dials.retain((junction, position) => marks.dials.get(junction) == position)
  work
}
