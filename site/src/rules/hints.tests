import ./solver { solve }
import ./samples {
  crossed_answer, crossed_stall, crossed_wires, dials_of, follow_hints, pair_answer, pair_of_blocks,
  wire_between,
}

test "the first hint comes from the block that shows a turn" {
  town = pair_of_blocks()
  expect next_hint(town, Marks.start(town))?.deduction
    == :lead(wire_between(town, "A1", "B1"), 4, :around(0, 0))
}

test "a hint goes on from an arrow that the player has drawn" {
  town = pair_of_blocks()
  wire = wire_between(town, "A1", "A2")
  var marks = Marks.start(town)
  marks.draw_arrow(wire, -2)
  expect next_hint(town, marks)?.deduction == :count(wire, 10)
}

test "a wrong arrow is corrected first, and isn't counted along" {
  town = pair_of_blocks()
  var marks = Marks.start(town)
  marks.draw_arrow(wire_between(town, "A1", "A2"), 2)
  expect next_hint(town, marks)?.deduction
    == :lead(wire_between(town, "A2", "A1"), 2, :around(0, 3))
}

test "a miscounted dial is corrected" {
  town = pair_of_blocks()
  wire = wire_between(town, "A1", "B1")
  var marks = Marks { dials: dials_of("12 5") }
  marks.draw_arrow(wire, 4)
  expect next_hint(town, marks)?.deduction == :count(wire, 4)
}

test "a solved town has no hint left" {
  expect next_hint(pair_of_blocks(), Marks { dials: dials_of(pair_answer) }) is none
}

test "hints light Crossed Wires with one supposition, which comes when plain steps stall" {
  town = crossed_wires()
  followed = follow_hints(town, Marks.start(town))
  stalls = followed.filter(it => it.hint.is_supposition()).map(it => it.before.dials)
  expect stalls == [dials_of(crossed_stall)]
  expect followed.last()?.after.dials == dials_of(crossed_answer)
}

test "a hint goes on from whichever supposition the player has made" {
  town = crossed_wires()
  found = next_deductions(town, solve(town))
  expect found.size > 1
  for it in found {
    var marks = solve(town)
    it.write_on(edit marks)
    expect next_hint(town, marks) is some(hint) and not hint.is_supposition()
  }
}
