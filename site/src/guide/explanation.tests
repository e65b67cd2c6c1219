import ../rules/block_hints { block_hint }
import ../rules/hints { next_hint }
import ../rules/places { Place, Scale }
import ../rules/solver { solve }
import ../rules/supposition_search { next_deductions }
import ../rules/walk { outcome }
import ../rules/samples {
  crossed_wires, dials_of, follow_hints, pair_of_blocks, scribbles, town_named, wire_between,
}
import ./reader { Argument, Reader }

test "a conflict with a neighbor's dial gives the position and both gaps" {
  town = pair_of_blocks()
  deduction =
    Deduction.lead(wire_between(town, "B1", "C1"), 1, :next_dial(wire_between(town, "C2", "C1")))
  expect conclusion(deduction) == "C1 leads B1."
  expect reason(Hint { deduction, basis: Marks { dials: dials_of("12 4 ? / ? ? 3") } }, town)
    == "If B1 led, C1 would be at 3. That's 0 from C2's 3, but their meter reads 2."
}

test "a conflict with a wire's own dials gives both positions" {
  town = pair_of_blocks()
  deduction = Deduction.lead(wire_between(town, "A1", "A2"), -2, :own_dials)
  expect conclusion(deduction) == "A1 leads A2."
  expect reason(Hint { deduction, basis: Marks { dials: dials_of("12 / 10") } }, town)
    == "If A2 led, A2 would be at 2, but its dial shows 10."
}

test "a block with no number names the dial that its loop has to come back to" {
  var town = pair_of_blocks()
  town.blocks[1].turns = none
  var basis = Marks { dials: dials_of("12 ? ? / ? 7") }
  basis.draw_arrow(wire_between(town, "B1", "B2"), 3)
  deduction = Deduction.lead(wire_between(town, "C1", "C2"), -2, :around(1, 1))
  expect reason(Hint { deduction, basis }, town)
    == "If C2 led, the steps from B2 round block B1–C2 would be −3, ±1, +2, ±4. "
      + "Those can't total a multiple of 12, so they'd never come back to B2's 7."
}

test "in random towns, every hint can be explained, and following it turns nothing red" {
  town = Place.random(Scale.all[each(0..4)], each(0..5)).town()
  for it in follow_hints(town, Marks.start(town), by_moves: true) {
    expect not reason(it.hint, town).is_empty()
    expect not town.wires.any(wire => it.after.is_faulty(wire))
    expect not town.blocks.any(block => outcome(block, town, it.after).is_wrong())
  }
}

test "the reader refuses a figure that isn't the map's, and a conflict that isn't one" {
  reader = Reader { town: pair_of_blocks(), marks: Marks { dials: dials_of("12 4 ? / ? ? 3") } }
  by_dial =
    "C1 leads B1. If B1 led, C1 would be at 3. That's 0 from C2's 3, but their meter reads 2."
  by_loop = "B2 leads B1. If B1 led, the steps from A1 round block A1–B2 would be +4, −3, ±3, ±2. "
    + "Those can't total +12."
  expect reader.accept(by_dial) == :next_dial and reader.accept(by_loop) == :numbered_loop(4)
  for (right, wrong) in [("at 3", "at 5"), ("0 from", "1 from"), ("'s 3", "'s 4"), ("s 2", "s 1")] {
    expect reader.accept(by_dial.replace(right, wrong)) is none
  }

  for (right, wrong) in [("+4", "−4"), ("±3, ±2", "±2, ±3"), ("±2", "+2"), ("+12", "−12")] {
    expect reader.accept(by_loop.replace(right, wrong)) is none
  }

  expect reader.accept(by_loop.replace("from A1", "from B1")) is none
  no_conflict = by_loop.replace("B2 leads B1. If B1", "B1 leads B2. If B2").replace("−3", "+3")
  expect reader.accept(no_conflict) is none
}

test "every hint's words are true to the map and make their case, whatever was marked on it" {
  set_time_limit(120s)
  var seen = Set<Argument>()
  for seed in 0..80 {
    town = Place.random(Scale.all[seed % 4], seed).town()
    marks = if seed < 20 { Marks.start(town) } else { scribbles(town, seed, mistakes: seed % 7) }
    for it in follow_hints(town, marks, by_moves: true) {
      words = "{conclusion(it.hint.deduction)} {reason(it.hint, town)}"
      reader = Reader { town, marks: it.before }
      seen.add(reader.accept(words) else panic("with seed {seed}: {words}"))
    }
  }

  expect seen == Set.of([
    Argument.no_gap, :ahead, :behind, :own_dials, :next_dial,
    :numbered_loop(4), :numbered_loop(6), :blank_loop(4), :blank_loop(6),
  ])
}

fn crossed_hint() -> Hint {
  town = crossed_wires()
  var marks = solve(town)
  marks.draw_arrow(wire_between(town, "B2", "C2"), -2)
  next_hint(town, marks) else panic("the town isn't lit")
}

test "a supposition gives what's supposed, each step with its reason, and the conflict" {
  (town, hint) = (crossed_wires(), crossed_hint())
  expect "{conclusion(hint.deduction)} {reason(hint, town)}" == "C2 leads B2. Suppose B2 led."
  expect sequel(hint, town)?.steps == [
    "C1 would lead C2. Otherwise the steps from B1 round block B1–C2 would be −5, +2, +2, +5. Those can't total 0.",
    "C2 would lead D2. Otherwise the steps from C1 round block C1–D2 would be ±3, ±4, −5, +2. Those can't total 0.",
    "C2 would lead C3. Otherwise the steps from C2 round block C2–D3 would be −5, ±1, ±4, −2. Those can't total 0.",
  ]

  expect sequel(hint, town)?.conflict
    == "But then the steps from B2 round block B2–C3 would be −2, −2, ±2, −2. Those can't total a multiple of 12, so they'd never come back to B2's 6."
}

// The search seldom ends this way, since a loop has usually broken by then.
test "a supposition can end at an arrow that disagrees with its two dials" {
  (town, basis) = (pair_of_blocks(), Marks { dials: dials_of("12 4") })
  wire = wire_between(town, "A1", "B1")
  hint = Hint { deduction: :lead(wire, 4, :supposing([], :meter(wire))), basis }
  expect sequel(hint, town)?.conflict
    == "But then B1's 4 would be ahead of A1's 12, and yet A1 would lead."
  expect arguments_in(hint, town, basis) == [Argument.wrong_arrow]
}

test "the reader refuses a supposition that has a step missing, out of order or wrong" {
  town = crossed_wires()
  (reader, opening) = (Reader { town, marks: solve(town) }, "C2 leads B2. Suppose B2 led.")
  Sequel { steps, conflict } = sequel(crossed_hint(), town) else panic("it's a supposition")
  expect reader.accept_supposition(opening, steps, conflict)
    == [Argument.numbered_loop(4), :numbered_loop(4), :numbered_loop(4), :blank_loop(4)]
  for wrong in [steps[1..], steps[..2], steps.reversed(), steps.map(it => it.replace("±4", "+4"))] {
    expect reader.accept_supposition(opening, wrong, conflict) is none
  }

  expect reader.accept_supposition("B2 leads C2. Suppose C2 led.", steps, conflict) is none
  expect reader.accept_supposition(opening, steps, conflict.replace("±2", "+2")) is none
}

// The kinds of argument that the reader finds in a hint, which it has to accept.
fn arguments_in(hint: Hint, town: Town, marks: Marks) -> List<Argument> {
  (reader, words) = (Reader { town, marks }, "{conclusion(hint.deduction)} {reason(hint, town)}")
  told = sequel(hint, town) else return [reader.accept(words) else panic("{words}")]
  reader.accept_supposition(words, told.steps, told.conflict)
    else panic("{words} {told.steps} {told.conflict}")
}

fn hard_town(seed: Int) -> Town {
  town_named("hard-{["borough", "city", "capital"][seed % 3]}-{seed}")
}

test "every hint's words make their case, whatever was marked on a hard town" {
  seed = each(0..45)
  town = hard_town(seed)
  for it in follow_hints(town, scribbles(town, seed, mistakes: seed % 11)) {
    _ = arguments_in(it.hint, town, it.before)
  }
}

test "the words make their case for suppositions of every length, and every kind of step" {
  set_time_limit(120s)
  var seen = Set<Argument>(), lengths = Set<Int>()
  for seed in 0..90 {
    town = hard_town(seed)
    basis = solve(town)
    for deduction in next_deductions(town, basis) {
      arguments = arguments_in(Hint { deduction, basis }, town, basis)
      for argument in arguments { seen.add(argument) }
      lengths.add(arguments.size - 1)
    }
  }

  expect lengths == Set.of([1, 2, 3, 4, 5, 6])
  expect seen == Set.of([
    Argument.no_gap, :ahead, :behind, :own_dials, :next_dial, :wrong_gap,
    :numbered_loop(4), :numbered_loop(6), :blank_loop(4), :blank_loop(6),
  ])
}

test "the words of every block's hint make their case, whatever was marked on the town" {
  set_time_limit(120s)
  var seen = Set<Argument>()
  for seed in 0..40 {
    town = if seed % 5 == 4 {
      hard_town(seed)
    } else {
      Place.random(Scale.all[seed % 5], seed).town()
    }

    var marks = scribbles(town, seed, mistakes: seed % 4)
    for index in 0..town.blocks.size {
      while block_hint(index, town, marks) is some(hint) {
        for argument in arguments_in(hint, town, marks) { seen.add(argument) }
        hint.deduction.write_on(edit marks)
      }
    }
  }

  expect seen == Set.of([
    Argument.own_dials, :next_dial,
    :numbered_loop(4), :numbered_loop(6), :blank_loop(4), :blank_loop(6),
  ])
}
