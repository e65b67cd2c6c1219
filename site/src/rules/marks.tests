import ./samples { dials_of, pair_of_blocks, wire_between }

test "an arrow gives opposite steps in the two directions, and replaces the one before" {
  wire = wire_between(pair_of_blocks(), "A1", "B1")
  var marks = Marks {}
  expect marks.shown_step(wire) is none
  marks.draw_arrow(wire, 4)
  expect marks.shown_step(wire) == 4 and marks.shown_step(wire.reversed()) == -4
  marks.draw_arrow(wire, -4)
  expect marks.shown_step(wire) == -4 and marks.shown_step(wire.reversed()) == 4
  marks.erase_arrow(wire)
  expect marks == Marks {}
}

test "two dials show which leads only if they suit the meter" {
  wire = wire_between(pair_of_blocks(), "A1", "B1")
  expect Marks { dials: dials_of("12 8") }.shown_step(wire) == -4
  expect Marks { dials: dials_of("12 9") }.shown_step(wire) is none
}
