import ./solver { solve }
import ./samples { crossed_wires, dials_of, pair_of_blocks, wire_between }

test "a loop settles the lead that it needs, and not the opposite one" {
  town = pair_of_blocks()
  (block, marks) = (town.blocks[0], Marks.start(town))
  expect totals_with(block, 0, -4, marks).sorted() == [-12, -8, -6, -6, -2, -2, 0, 4]
  expect Deduction.lead(block.wires[0], 4, :around(0, 0)).follows_from(town, marks)
  expect not Deduction.lead(block.wires[0], -4, :around(0, 0)).follows_from(town, marks)
}

test "a loop that closes either way settles nothing until one of its arrows is known" {
  town = pair_of_blocks()
  block = town.blocks[1]
  deduction = Deduction.lead(block.wires[0], 1, :around(1, 0))
  var marks = Marks.start(town)
  expect not deduction.follows_from(town, marks)
  marks.draw_arrow(wire_between(town, "B1", "B2"), 3)
  expect deduction.follows_from(town, marks)
}

test "a block with no number settles nothing until one of its dials is set" {
  var town = pair_of_blocks()
  town.blocks[1].turns = none
  block = town.blocks[1]
  deduction = Deduction.lead(block.wires[0], 1, :around(1, 0))
  var marks = Marks.start(town)
  marks.draw_arrow(wire_between(town, "B1", "B2"), 3)
  expect not deduction.follows_from(town, marks)
  marks.dials = dials_of("12 4")
  expect deduction.follows_from(town, marks)
}

test "a second neighbor's dial settles a lead once it's set" {
  town = pair_of_blocks()
  (wire, other) = (wire_between(town, "B1", "C1"), wire_between(town, "C2", "C1"))
  both_set = Marks { dials: dials_of("12 4 ? / ? ? 3") }
  expect Deduction.lead(wire, 1, :next_dial(other)).follows_from(town, both_set)
  expect not Deduction.lead(wire, -1, :next_dial(other)).follows_from(town, both_set)
  one_set = Marks { dials: dials_of("12 4") }
  expect not Deduction.lead(wire, 1, :next_dial(other)).follows_from(town, one_set)
}

test "counting needs an arrow, and goes backward past the top of the dial" {
  town = pair_of_blocks()
  wire = wire_between(town, "A1", "A2")
  var marks = Marks.start(town)
  expect counted_position(wire, marks) is none
  marks.draw_arrow(wire, -2)
  expect counted_position(wire, marks) == 10
}

// If B2 led C2, then C1 would lead C2, C2 would lead D2, and C3 would lead C2.
fn chain_from_b2(town: Town) -> List<Deduction> {
  [
    :lead(wire_between(town, "C1", "C2"), -2, :around(1, 1)),
    :lead(wire_between(town, "D2", "C2"), 5, :around(2, 2)),
    :lead(wire_between(town, "C2", "C3"), 2, :around(4, 1)),
  ]
}

fn settles(step: Step, steps: [Deduction], dead_end: DeadEnd) -> Bool {
  town = crossed_wires()
  Deduction.lead(wire_between(town, "B2", "C2"), step, :supposing(steps, dead_end))
    .follows_from(town, solve(town))
}

test "a supposition settles a meter if each step follows, and they reach the conflict" {
  steps = chain_from_b2(crossed_wires())
  expect settles(2, steps, :block(5))
  expect not settles(-2, steps, :block(5)) and not settles(2, steps, :block(4))
  expect not settles(2, steps[1..], :block(5)) and not settles(2, steps[..2], :block(5))
  expect not settles(2, steps.reversed(), :block(5))
}

test "a supposition has at most six steps, and no other supposition among them" {
  town = crossed_wires()
  steps = chain_from_b2(town)
  expect settles(2, steps + steps, :block(5))
  expect not settles(2, steps + steps + steps[..1], :block(5))
  inner = Deduction.lead(wire_between(town, "C3", "D3"), 4, :supposing([], :block(5)))
  expect not settles(2, steps + [inner], :block(5))
}

test "a meter is a dead end if its gap or its arrow disagrees with its two dials" {
  town = pair_of_blocks()
  wire = wire_between(town, "A1", "B1")
  expect DeadEnd.meter(wire).is_shown_in(town, Marks { dials: dials_of("12 5") })
  var marks = Marks { dials: dials_of("12 4") }
  expect not DeadEnd.meter(wire).is_shown_in(town, marks)
  marks.draw_arrow(wire, -4)
  expect DeadEnd.meter(wire).is_shown_in(town, marks)
}

test "a block with no number is no dead end until one of its dials is set" {
  var town = pair_of_blocks(), marks = Marks {}
  town.blocks[1].turns = none
  for wire in town.blocks[1].wires { marks.draw_arrow(wire, wire.gap) }
  expect not DeadEnd.block(1).is_shown_in(town, marks)
  marks.dials = dials_of("12 4")
  expect DeadEnd.block(1).is_shown_in(town, marks)
}
