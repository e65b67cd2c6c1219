import ./samples { at, dials_of, pair_answer, pair_of_blocks, town_of }

test "a survey reads each meter once, and counts each block's turns clockwise" {
  town = pair_of_blocks()
  expect town.wires.map(wire => "{wire.name()} {wire.gap}")
    == ["A1–B1 4", "B1–B2 3", "A2–B2 3", "A1–A2 2", "B1–C1 1", "C1–C2 2", "B2–C2 4"]
  expect town.blocks.map(block => block.turns) == [some(1), some(0)]
}

test "no town has a wire between opposite positions" {
  expect town_of(2, 2, "12 4 / 6 7") is none
  expect town_of(2, 2, "12 4 / 5 7") is not none
}

test "the answer solves a town, and a wrong or missing dial doesn't" {
  town = pair_of_blocks()
  expect town.is_solved_by(dials_of(pair_answer))
  expect not town.is_solved_by(dials_of("12 4 3 / 10 7 3"))
  expect not town.is_solved_by(dials_of("12 4 5 / 10 7 ?"))
}

test "the mirror image suits every meter, but turns the wrong way" {
  town = pair_of_blocks()
  mirrored = dials_of("12 8 7 / 2 5 9")
  expect town.wires.all(wire => wire.fits(mirrored))
  expect not town.is_solved_by(mirrored)
}

test "turning every dial alike moves the known generator, so it isn't an answer" {
  expect not pair_of_blocks().is_solved_by(dials_of("1 5 6 / 11 8 4"))
}

test "a wire coincides with itself either way round, and with no other" {
  wires = pair_of_blocks().wires
  for wire in wires + wires.map(it => it.reversed()) {
    expect wires.count(it => it.coincides_with(wire)) == 1
  }
}

test "the wires at a junction all run toward it" {
  expect pair_of_blocks().wires_into(at("B1")).map(wire => wire.name())
    == ["A1–B1", "B2–B1", "C1–B1"]
}
