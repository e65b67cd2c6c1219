// Puts a hint into words.
import ../rules/deduction { Conflict, Deduction, landing }
import ../rules/grid { Junction }
import ../rules/hints { Hint }
import ../rules/marks { Marks }
import ../rules/phase { Position, Step, distance, numeral }
import ../rules/town { Block, Town, Wire }
import ../rules/walk { Walk }
import ../wording { signed, wanted_total }

pub fn conclusion(deduction: Deduction) -> Text {
  match deduction {
    :lead(wire, step, _) => "{wire.leader(step).name()} leads {wire.leader(-step).name()}."
    :count(wire, position) => "{wire.to.name()} is at {numeral(position)}."
  }
}

pub fn reason(hint: Hint, town: Town) -> Text {
  match hint.deduction {
    :lead(wire, step, conflict) =>
      "If {wire.leader(-step).name()} led, {consequence(wire, -step, conflict, town, hint.basis)}."
    :count(wire, _) => counting(wire, hint.basis)
  }
}

// What would go wrong if the walk along `wire` took `step`.
fn consequence(wire: Wire, step: Step, conflict: Conflict, town: Town, basis: Marks) -> Text {
  if conflict is :around(index, _) {
    return broken_loop(town.blocks[index], wire, step, town, basis)
  }

  landed =
    landing(wire, step, basis) else panic("a conflict with a dial starts from one that's set")
  supposed = "{wire.to.name()} would be at {numeral(landed)}"
  :next_dial(other) =
    conflict else return "{supposed}, but its dial shows {numeral(position_of(wire.to, basis))}"
  gap = distance(position_of(other.from, basis), landed)
  "{supposed}. That's {gap} from {reading(other.from, basis)}, but their meter reads {other.gap}"
}

fn broken_loop(block: Block, wire: Wire, step: Step, town: Town, basis: Marks) -> Text {
  legs = Walk.around(block, town, basis).legs
  terms = legs.map(leg => {
    taken = if leg.wire == wire { some(step) } else { basis.arrow_step(leg.wire) }
    if taken is some(known) { signed(known) } else { "±{leg.wire.gap}" }
  })

  start = legs[0].wire.from
  sum = "the steps from {start.name()} round block {block.lot.name()} would be {terms.join(", ")}. Those can't total {wanted_total(block)}"
  if block.turns is not none { return sum }
  "{sum}, so they'd never come back to {reading(start, basis)}"
}

fn counting(wire: Wire, basis: Marks) -> Text {
  step = basis.arrow_step(wire) else panic("counting follows an arrow")
  from = reading(wire.from, basis)
  if step == 0 { return "Its meter shows no gap from {from}." }
  "It's {step.abs().with_noun("step", "steps")} {if step > 0 { "ahead of" } else { "behind" }} {from}."
}

fn reading(junction: Junction, basis: Marks) -> Text {
  "{junction.name()}'s {numeral(position_of(junction, basis))}"
}

fn position_of(junction: Junction, basis: Marks) -> Position {
  basis.dials.get(junction) else panic("a hint only names dials that are set")
}
