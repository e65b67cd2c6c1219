import ./deduction { totals_with }
import ./marks { Marks }
import ./samples { follow_hints, scribbles, town_named }
import ./solver { deductions, solve }

// How many of the hints that light the town use a supposition.
fn suppositions_to_light(town: Town, marks: Marks) -> Int {
  suppositions = follow_hints(town, marks).filter(it => it.hint.is_supposition())
  expect suppositions.all(it => deductions(town, it.hint.basis).is_empty())
  suppositions.size
}

// Plain steps with every block as a shown loop, and no sketch.
fn dials_reached_with_every_loop(town: Town) -> Int {
  var marks = Marks.start(town)
  loop {
    before = copy marks
    for step in deductions(town, before) { step.write_on(edit marks) }
    for block in town.blocks {
      for side, wire in block.wires {
        for step in [Int(wire.gap), -wire.gap] {
          totals = totals_with(block, side, -step, marks)
          if not totals.any(total => block.allows(total)) { marks.draw_arrow(wire, step) }
        }
      }
    }

    if marks == before { return marks.dials.size }
  }
}

test "a hard town has its namesake's size, and hints light it, but plain steps can't" {
  (name, dials, long_blocks) = each(("borough", 16, 1), ("city", 25, 2), ("capital", 30, 3))
  town = town_named("hard-{name}-{each(0..20)}")
  expect town.junctions().size == dials
  expect town.blocks.count(block => block.wires.size == 6) == long_blocks
  expect suppositions_to_light(town, Marks.start(town)) >= 1
  expect dials_reached_with_every_loop(town) < dials
  expect deductions(town, Marks.start(town))
    .any(it => it is :lead(wire, _, _) and wire.touches(town.known))
}

test "hints light a hard town whatever was marked on it" (seed: u16, mistakes: u8) {
  town = town_named("hard-borough-{seed}")
  _ = suppositions_to_light(town, scribbles(town, seed, mistakes: mistakes % 7))
}

test "no hint in another town uses a supposition" {
  town = town_named(each("12", "capital-7"))
  expect suppositions_to_light(town, Marks.start(town)) == 0 and not is_hard(town)
}

test "a town isn't hard if its blocks with no number would finish it" {
  var found = 0
  for seed in 0..40 {
    var town = town_named("city-{seed}")
    for index in 0..town.blocks.size {
      if town.blocks[index].turns.take() is none { continue }
      falls = dials_reached_with_every_loop(town) == 25
      expect falls_with_every_loop_shown(town) == falls
      if falls and not needs_no_guess(town) {
        expect not is_hard(town)
        found += 1
      }
    }
  }

  expect found > 0
}

// A plain town's start and reach as the solver finds them, with no sketch.
fn unsolved_slowly(town: Town) -> List<Junction>? {
  if not deductions(town, Marks.start(town)).any(it => it.wire().touches(town.known)) {
    return none
  }

  reached = solve(town).dials
  town.junctions().filter(junction => not reached.has(junction))
}

test "the planner sees the same start and the same stuck generators as the solver" {
  var seen = Set<Bool?>()
  for slug in List.filled_by(30, seed => "city-{seed}") + ["borough-23084", "capital-48889"] {
    var town = town_named(slug)
    for index in 0..town.blocks.size {
      if town.blocks[index].turns.take() is none { continue }
      expect unsolved(town, :plain) == unsolved_slowly(town)
      seen.add(unsolved(town, :plain)?.is_empty())
    }
  }

  expect seen.size == 3
}
