import ./samples { dials_of, pair_of_blocks, wire_between }

test "a loop settles the lead that it needs, and not the opposite one" {
  town = pair_of_blocks()
  (block, marks) = (town.blocks[0], Marks.start(town))
  expect totals_with(block, 0, -4, marks).sorted() == [-12, -8, -6, -6, -2, -2, 0, 4]
  expect Deduction.lead(block.wires[0], 4, :around(0, 0)).follows_from(town, marks)
  expect not Deduction.lead(block.wires[0], -4, :around(0, 0)).follows_from(town, marks)
}

test "a loop that closes either way settles nothing until one of its arrows is known" {
  town = pair_of_blocks()
  block = town.blocks[1]
  deduction = Deduction.lead(block.wires[0], 1, :around(1, 0))
  var marks = Marks.start(town)
  expect not deduction.follows_from(town, marks)
  marks.draw_arrow(wire_between(town, "B1", "B2"), 3)
  expect deduction.follows_from(town, marks)
}

test "a block with no number settles nothing until one of its dials is set" {
  var town = pair_of_blocks()
  town.blocks[1].turns = none
  block = town.blocks[1]
  deduction = Deduction.lead(block.wires[0], 1, :around(1, 0))
  var marks = Marks.start(town)
  marks.draw_arrow(wire_between(town, "B1", "B2"), 3)
  expect not deduction.follows_from(town, marks)
  marks.dials = dials_of("12 4")
  expect deduction.follows_from(town, marks)
}

test "a second neighbor's dial settles a lead once it's set" {
  town = pair_of_blocks()
  (wire, other) = (wire_between(town, "B1", "C1"), wire_between(town, "C2", "C1"))
  both_set = Marks { dials: dials_of("12 4 ? / ? ? 3") }
  expect Deduction.lead(wire, 1, :next_dial(other)).follows_from(town, both_set)
  expect not Deduction.lead(wire, -1, :next_dial(other)).follows_from(town, both_set)
  one_set = Marks { dials: dials_of("12 4") }
  expect not Deduction.lead(wire, 1, :next_dial(other)).follows_from(town, one_set)
}

test "counting needs an arrow, and goes backward past the top of the dial" {
  town = pair_of_blocks()
  wire = wire_between(town, "A1", "A2")
  var marks = Marks.start(town)
  expect counted_position(wire, marks) is none
  marks.draw_arrow(wire, -2)
  expect counted_position(wire, marks) == 10
}
