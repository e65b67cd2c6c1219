import ./samples { at, dials_of, pair_of_blocks }

fn with_steps(block: Block, steps: [Step], dials: Str) -> Marks {
  var marks = Marks { dials: dials_of(dials) }
  for side, step in steps { marks.draw_arrow(block.wires[side], step) }
  marks
}

test "a walk sets out from a dial that's set, and counts until a leg is undecided" {
  town = pair_of_blocks()
  walk = Walk.around(town.blocks[1], town, with_steps(town.blocks[1], [1, 0, 4], "12 ? ? / ? ? 3"))
  expect walk.legs.map(leg => leg.wire.name()) == ["C2–B2", "B2–B1", "B1–C1", "C1–C2"]
  expect walk.total() == 5 and walk.landings() == [Landing { junction: at("B2"), position: 7 }]
}

test "a loop closes only with the right total, and with every dial on the way agreeing" {
  town = pair_of_blocks()
  block = town.blocks[0]
  expect outcome(block, town, with_steps(block, [4, 3, 3], "12")) == :unfinished
  expect outcome(block, town, with_steps(block, [4, 3, 3, 2], "12")) == :closed
  expect outcome(block, town, with_steps(block, [-4, -3, -3, -2], "12")) == :wrong_total
  expect outcome(block, town, with_steps(block, [4, 3, 3, 2], "12 ? / ? 1"))
    == :misses_dial(Landing { junction: at("B2"), position: 7 })
}
