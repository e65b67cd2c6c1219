// Puts a hint into words.
import ../rules/deduction { Conflict, DeadEnd, Deduction, position_after }
import ../rules/grid { Junction }
import ../rules/hints { Hint }
import ../rules/marks { Marks }
import ../rules/phase { Position, Step, distance, numeral, step_between }
import ../rules/town { Block, Town, Wire }
import ../rules/walk { Walk }
import ../wording { signed, wanted_total }

pub fn conclusion(deduction: Deduction) -> Text {
  match deduction {
    :lead(wire, step, _) => "{wire.leader(step).name()} leads {wire.leader(-step).name()}."
    :count(wire, position) => "{wire.to.name()} is at {numeral(position)}."
  }
}

pub fn reason(hint: Hint, town: Town) -> Text {
  match hint.deduction {
    :lead(wire, step, :supposing(_, _)) => "Suppose {wire.leader(-step).name()} led."
    :lead(wire, step, conflict) =>
      "If {wire.leader(-step).name()} led, {consequence(wire, -step, conflict, town, hint.basis)}."
    :count(wire, _) => counting(wire, hint.basis)
  }
}

// What a supposition leads to. These words come after its reason.
pub data Sequel { steps: List<Text>, conflict: Text }

pub fn sequel(hint: Hint, town: Town) -> Sequel? {
  :lead(wire, step, :supposing(steps, dead_end)) = hint.deduction else return none
  var marks = hint.basis.with_arrow(wire, -step), told = List<Text>()
  for it in steps {
    told.push(supposed_step(it, town, marks))
    it.write_on(edit marks)
  }

  Sequel { steps: told, conflict: "But then {clash(dead_end, town, marks)}." }
}

fn supposed_step(deduction: Deduction, town: Town, marks: Marks) -> Text {
  match deduction {
    :lead(wire, step, conflict) => {
      lead = "{wire.leader(step).name()} would lead {wire.leader(-step).name()}"
      if conflict is :own_dials {
        return "{lead}, to get from {reading(wire.from, marks)} to {reading(wire.to, marks)}."
      }

      "{lead}. Otherwise {consequence(wire, -step, conflict, town, marks)}."
    }
    :count(wire, position) =>
      "{wire.to.name()} would be at {numeral(position)}. {counting(wire, marks)}"
  }
}

fn clash(dead_end: DeadEnd, town: Town, marks: Marks) -> Text {
  match dead_end {
    :block(index) => broken_loop(town.blocks[index], town, marks)
    :meter(wire) => {
      step = step_between(position_of(wire.from, marks), position_of(wire.to, marks))
      (ahead, behind) = (wire.leader(step), wire.leader(-step))
      if step.abs() == wire.gap {
        return "{reading(ahead, marks)} would be ahead of {reading(behind, marks)}, and yet {behind.name()} would lead"
      }

      "{reading(wire.to, marks)} would be {step.abs()} from {reading(wire.from, marks)}, and their meter reads {wire.gap}"
    }
  }
}

// What would go wrong if the walk along `wire` took `step`.
fn consequence(wire: Wire, step: Step, conflict: Conflict, town: Town, basis: Marks) -> Text {
  if conflict is :around(index, _) {
    return broken_loop(town.blocks[index], town, basis.with_arrow(wire, step))
  }

  landed = position_after(wire, step, basis)
    else panic("a conflict with a dial starts from one that's set")
  supposed = "{wire.to.name()} would be at {numeral(landed)}"
  :next_dial(other) =
    conflict else return "{supposed}, but its dial shows {numeral(position_of(wire.to, basis))}"
  gap = distance(position_of(other.from, basis), landed)
  "{supposed}. That's {gap} from {reading(other.from, basis)}, but their meter reads {other.gap}"
}

fn broken_loop(block: Block, town: Town, basis: Marks) -> Text {
  legs = Walk.around(block, town, basis).legs
  terms = legs.map(leg => {
    if basis.arrow_step(leg.wire) is some(known) { signed(known) } else { "±{leg.wire.gap}" }
  })

  start = legs[0].wire.from
  sum = "the steps from {start.name()} round block {block.lot.name()} would be {terms.join(", ")}. Those can't total {wanted_total(block)}"
  if block.turns is not none { return sum }
  "{sum}, so they'd never come back to {reading(start, basis)}"
}

fn counting(wire: Wire, basis: Marks) -> Text {
  step = basis.arrow_step(wire) else panic("counting follows an arrow")
  from = reading(wire.from, basis)
  if step == 0 { return "Its meter shows no gap from {from}." }
  "It's {step.abs().with_noun("step", "steps")} {if step > 0 { "ahead of" } else { "behind" }} {from}."
}

fn reading(junction: Junction, basis: Marks) -> Text {
  "{junction.name()}'s {numeral(position_of(junction, basis))}"
}

fn position_of(junction: Junction, basis: Marks) -> Position {
  basis.dials.get(junction) else panic("a hint only names dials that are set")
}
