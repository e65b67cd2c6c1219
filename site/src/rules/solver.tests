import ./samples { crossed_stall, crossed_wires, dials_of, pair_answer, pair_of_blocks, town_of }

test "deduction finds the answer, with or without the second block's number" {
  var town = pair_of_blocks()
  expect solve(town).dials == dials_of(pair_answer)
  town.blocks[1].turns = none
  expect solve(town).dials == dials_of(pair_answer) and needs_no_guess(town)
}

test "with no turn shown, nothing tells the answer from its mirror image" {
  var town = pair_of_blocks()
  town.blocks[0].turns = none
  expect solve(town) == Marks.start(town) and not needs_no_guess(town)
}

test "a generator that could be at either of two positions is left unset" {
  // Both of C1's neighbors are at 4, so it could be at 3 or 5.
  town = town_of(3, 2, "12 4 5 / 10 7 4") else panic("it has no gap of six")
  expect solve(town).dials == dials_of("12 4 ? / 10 7 4")
}

test "plain steps stall halfway through Crossed Wires" {
  expect solve(crossed_wires()).dials == dials_of(crossed_stall)
}
