// Solves a town as a patient player would, one deduction at a time.
import ./deduction { Conflict, Deduction, counted_position, is_sound }
import ./marks { Marks }
import ./town { Block, Dials, Town, Wire }

// All that can be added to `marks` by one plain step, easiest first.
pub fn deductions(town: Town, marks: Marks) -> List<Deduction> {
  claim every it in result {
    it.is_plain_step(town, marks) and it.follows_from(town, marks)
  }

  candidates(town, marks).filter(candidate => candidate.is_plain_step(town, marks))
}

// This only proposes. Nothing rests on it but that a deduction is found when there is one.
fn candidates(town: Town, marks: Marks) -> List<Deduction> {
  var found = List<Deduction>()
  for wire in town.wires {
    found.append(from_dial(wire, town, marks))
    found.append(from_dial(wire.reversed(), town, marks))
  }

  found.sort_by(candidate => candidate is :lead(_, _, _))
  indexes = List.filled_by(town.blocks.size, index => index)
  for index in indexes.sorted_by(it => difficulty(town.blocks[it], marks)) {
    found.append(around(index, town, marks))
  }

  found
}

fn from_dial(wire: Wire, town: Town, marks: Marks) -> List<Deduction> {
  if not marks.dials.has(wire.from) { return [] }
  is_far_end_set = marks.dials.has(wire.to)
  if counted_position(wire, marks) is some(position) {
    return if is_far_end_set { [] } else { [:count(wire, position)] }
  }

  if is_far_end_set { return [:lead(wire, wire.step_in(marks.dials), :own_dials)] }
  town.wires_into(wire.to).flat_map(other => either_lead(wire, :next_dial(other)))
}

fn around(index: Size, town: Town, marks: Marks) -> List<Deduction> {
  var found = List<Deduction>()
  for side, wire in town.blocks[index].wires {
    if marks.arrow_step(wire) is none { found.append(either_lead(wire, :around(index, side))) }
  }

  found
}

fn either_lead(wire: Wire, conflict: Conflict) -> List<Deduction> {
  [:lead(wire, wire.gap, conflict), :lead(wire, -wire.gap, conflict)]
}

// A block is easier if it's beside the work so far, and then if it has fewer arrows to find.
fn difficulty(block: Block, marks: Marks) -> (Bool, Int) {
  is_remote = not block.wires.any(wire => marks.dials.has(wire.from))
  (is_remote, block.wires.count(wire => marks.arrow_step(wire) is none))
}

// Whether the clues force these marks, so that they're right in every answer.
pub spec fn are_forced(marks: Marks, town: Town) -> Bool {
  every answer: Dials {
    if town.is_solved_by(answer) { marks.are_true_of(answer) }
  }
}

// Whatever shows the earlier marks and these deductions shows the later marks too.
pub spec fn adds_only(found: [Deduction], earlier: Marks, later: Marks) -> Bool {
  every shown: Marks {
    if earlier.are_shown_by(shown) and found.all(it => it.is_shown_by(shown)) {
      later.are_shown_by(shown)
    }
  }
}

pub fn write_all(found: [Deduction], town: Town, edit marks: Marks) {
  proved require are_forced(marks, town)
  proved require every it in found { it.follows_from(town, marks) }
  claim are_forced(marks, town)
  claim adds_only(found, old marks, marks)

  for it in found {
    invariant are_forced(marks, town) and adds_only(found, old marks, marks)

    prove every answer: Dials {
      if town.is_solved_by(answer) { it.is_true_of(answer) }
    } by {
      is_sound(it, town, old marks, answer)
    }

    it.write_on(edit marks)
  }
}

// Everything that plain steps can deduce, starting from the known generator.
pub fn solve(town: Town) -> Marks {
  claim are_forced(result, town)

  var marks = Marks.start(town)
  loop {
    invariant are_forced(marks, town)

    found = deductions(town, marks)
    if found.is_empty() { return marks }
    write_all(found, town, edit marks)
  }
}

pub spec fn has_one_answer(town: Town) -> Bool {
  any answer: Dials {
    town.is_solved_by(answer) and every other: Dials {
      if town.is_solved_by(other) {
        every wire in town.wires {
          other.get(wire.from) == answer.get(wire.from)
            and other.get(wire.to) == answer.get(wire.to)
        }
      }
    }
  }
}

// Whether plain steps alone finish the town.
pub fn needs_no_guess(town: Town) -> Bool {
  claim if result { has_one_answer(town) }

  town.is_solved_by(solve(town).dials)
}
