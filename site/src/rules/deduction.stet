// The steps of reasoning that a hint may use. None of them guesses, or looks at an answer.
import ./marks { Marks }
import ./phase { Position, Step, advance, distance }
import ./town { Block, Dials, Town, Wire, total_steps }

// A supposition has to reach its conflict within this many plain steps.
pub const most_steps = 6

// What the opposite choice of leader would conflict with.
pub type Conflict =
  | own_dials  // The dials at the wire's two ends.
  | next_dial(Wire)  // The dial at the start of another wire into the same generator.
  | around(index: Size, side: Size)  // The loop round one of the town's blocks.
  | supposing(steps: List<Deduction>, dead_end: DeadEnd)  // Where these plain steps would lead.

// What shows that some marks can't all be right.
pub type DeadEnd =
  | block(index: Size)  // A shown loop can't close.
  | meter(Wire)         // Its gap or its arrow disagrees with its two dials.

pub type Deduction =
  // The walk along the wire takes this step, and not the opposite one.
  | lead(wire: Wire, step: Step, conflict: Conflict)
  // Counting along an arrow from a dial that's set puts the wire's far end at this position.
  | count(wire: Wire, position: Position)

pub fn Deduction.wire(self) -> Wire {
  match self {
    :lead(wire, _, _) | :count(wire, _) => wire
  }
}

// Whether it says which way this wire's meter points.
pub fn Deduction.points(self, wire: Wire) -> Bool {
  self is :lead(settled, _, _) and settled.coincides_with(wire)
}

// Whether its reason is the loop round this block.
pub fn Deduction.argues_from(self, block: Size) -> Bool {
  self is :lead(_, _, :around(index, _)) and index == block
}

// The rule for hints: which generator leads is settled only when the opposite choice conflicts with
// a loop or a dial, either at once or after a few plain steps.
pub fn Deduction.follows_from(self, town: Town, marks: Marks) -> Bool {
  :lead(wire, step, :supposing(steps, dead_end)) = self else return @is_plain_step(town, marks)
  step.abs() == wire.gap
    and town.has_wire(wire)
    and steps.size <= most_steps
    and dead_end.is_reached_by(steps, town, marks.with_arrow(wire, -step))
}

pub fn Deduction.is_plain_step(self, town: Town, marks: Marks) -> Bool {
  claim if result { self is not :lead(_, _, :supposing(_, _)) }

  // A block that shows neither a number nor a dial settles nothing.
  claim if result and self is :lead(_, _, :around(index, _)) and town.blocks[index].turns is none {
    any junction, _ in marks.dials { town.blocks[index].touches(junction) }
  }

  match self {
    :lead(wire, step, conflict) => step.abs() == wire.gap
      and conflict.rules_out(wire, -step, town, marks)
      and town.has_wire(wire)
    :count(wire, position) => counted_position(wire, marks) == position and town.has_wire(wire)
  }
}

fn Conflict.rules_out(self, wire: Wire, step: Step, town: Town, marks: Marks) -> Bool {
  match self {
    :own_dials => position_after(wire, step, marks) is some(landed)
      and marks.dials.get(wire.to) is some(shown)
      and landed != shown
    :next_dial(other) => other.to == wire.to
      and position_after(wire, step, marks) is some(landed)
      and marks.dials.get(other.from) is some(shown)
      and distance(shown, landed) != other.gap
      and town.has_wire(other)
    :around(index, side) => town.blocks.get(index) is some(block)
      and block.wires.get(side) == wire
      and is_shown_loop(block, marks)
      and not totals_with(block, side, step, marks).any(total => block.allows(total))
    :supposing(_, _) => false
  }
}

fn DeadEnd.is_reached_by(self, steps: [Deduction], town: Town, marks: Marks) -> Bool {
  decreases steps.size

  first = steps.first() else return @is_shown_in(town, marks)
  first.is_plain_step(town, marks)
    and @is_reached_by(steps[1..], town, first.written_on(copy marks))
}

pub fn DeadEnd.is_shown_in(self, town: Town, marks: Marks) -> Bool {
  match self {
    :block(index) => town.blocks.get(index) is some(block)
      and is_shown_loop(block, marks)
      and not totals(block, marks).any(total => block.allows(total))
    :meter(wire) => marks.is_faulty(wire) and town.has_wire(wire)
  }
}

// A block that has no number still shows something once one of its dials is set, since the walk
// round it has to come back to that dial.
fn is_shown_loop(block: Block, marks: Marks) -> Bool {
  block.turns is not none or block.wires.any(wire => marks.dials.has(wire.from))
}

// Where this step would put the far end of a wire whose near end is set.
pub fn position_after(wire: Wire, step: Step, marks: Marks) -> Position? {
  advance(try marks.dials.get(wire.from), step)
}

pub fn counted_position(wire: Wire, marks: Marks) -> Position? {
  position_after(wire, try marks.arrow_step(wire), marks)
}

// What the steps round a block could add up to, if one side takes `step`.
pub fn totals_with(block: Block, side: Size, step: Step, marks: Marks) -> List<Int> {
  totals_from(block.wires, 0, side, step, marks)
}

// The same with no side's step given, since there's none past the last.
fn totals(block: Block, marks: Marks) -> List<Int> {
  totals_with(block, block.wires.size, 0, marks)
}

// The same for just the sides from `first` on.
fn totals_from(wires: [Wire], first: Size, side: Size, step: Step, marks: Marks) -> List<Int> {
  decreases wires.size - first

  wire = wires.get(first) else return [0]
  rest = totals_from(wires, first + 1, side, step, marks)
  known_step = if first == side { some(step) } else { marks.arrow_step(wire) }
  if known_step is some(known) { return rest.map(total => total + known) }
  rest.map(total => total + wire.gap) + rest.map(total => total - wire.gap)
}

pub fn Deduction.write_on(self, edit marks: Marks) {
  match self {
    :lead(wire, step, _) => marks.draw_arrow(wire, step)
    :count(wire, position) => marks.dials[wire.to] = position
  }
}

fn Deduction.written_on(self, take marks: Marks) -> Marks {
  @write_on(edit marks)
  marks
}

pub fn Deduction.is_shown_by(self, marks: Marks) -> Bool {
  match self {
    :lead(wire, step, _) => marks.shown_step(wire) == step
    :count(wire, position) => marks.dials.get(wire.to) == position
  }
}

pub spec fn Deduction.is_true_of(self, answer: Dials) -> Bool {
  match self {
    :lead(wire, step, _) => wire.fits(answer) and wire.step_in(answer) == step
    :count(wire, position) => answer.get(wire.to) == position
  }
}

// Reasoning from marks that are right never leads to one that's wrong.
pub proof fn is_sound(deduction: Deduction, town: Town, marks: Marks, answer: Dials) {
  require town.is_solved_by(answer) and marks.are_true_of(answer)
  require deduction.follows_from(town, marks)
  claim deduction.is_true_of(answer)

  if deduction is :lead(wire, step, :supposing(steps, dead_end)) {
    // If the opposite arrow were right, its steps couldn't have reached a dead end.
    if wire.step_in(answer) != step {
      right_marks_reach_no_dead_end(dead_end, steps, town, marks.with_arrow(wire, -step), answer)
    }
  } else {
    plain_step_is_sound(deduction, town, marks, answer)
  }
}

proof fn plain_step_is_sound(deduction: Deduction, town: Town, marks: Marks, answer: Dials) {
  require town.is_solved_by(answer) and marks.are_true_of(answer)
  require deduction.is_plain_step(town, marks)
  claim deduction.is_true_of(answer)

  if deduction is :lead(wire, _, :around(index, side)) {
    true_total_is_listed(town.blocks[index].wires, 0, side, wire.step_in(answer), marks, answer)
  }
}

proof fn right_marks_reach_no_dead_end(
  dead_end: DeadEnd,
  steps: [Deduction],
  town: Town,
  marks: Marks,
  answer: Dials,
) {
  require town.is_solved_by(answer) and marks.are_true_of(answer)
  claim not dead_end.is_reached_by(steps, town, marks)
  decreases steps.size

  if steps.first() is some(first) {
    if first.is_plain_step(town, marks) {
      plain_step_is_sound(first, town, marks, answer)
      right_marks_reach_no_dead_end(dead_end, steps[1..], town, first.written_on(marks), answer)
    }
  } else if dead_end is :block(index) and town.blocks.get(index) is some(block) {
    true_total_is_listed(block.wires, 0, block.wires.size, 0, marks, answer)
  }
}

// A supposition has at most six steps, and is never inside another.
pub proof fn is_short_and_flat(deduction: Deduction, town: Town, marks: Marks) {
  require deduction.follows_from(town, marks)
  claim if deduction is :lead(_, _, :supposing(steps, _)) { steps.size <= 6 and are_plain(steps) }

  if deduction is :lead(wire, step, :supposing(steps, dead_end)) {
    only_plain_steps_reach(dead_end, steps, town, marks.with_arrow(wire, -step))
  }
}

spec fn are_plain(steps: [Deduction]) -> Bool {
  every step in steps { step is not :lead(_, _, :supposing(_, _)) }
}

proof fn only_plain_steps_reach(dead_end: DeadEnd, steps: [Deduction], town: Town, marks: Marks) {
  require dead_end.is_reached_by(steps, town, marks)
  claim are_plain(steps)
  decreases steps.size

  if steps.first() is some(first) {
    only_plain_steps_reach(dead_end, steps[1..], town, first.written_on(marks))
  }
}

proof fn true_total_is_listed(
  wires: [Wire],
  first: Size,
  side: Size,
  step: Step,
  marks: Marks,
  answer: Dials,
) {
  require first <= wires.size and (side >= wires.size or step == wires[side].step_in(answer))
  require wires.all(wire => wire.fits(answer)) and marks.are_true_of(answer)
  claim totals_from(wires, first, side, step, marks).has(total_steps(wires[first..], answer))
  decreases wires.size - first

  if first < wires.size {
    true_total_is_listed(wires, first + 1, side, step, marks, answer)
  }
}
