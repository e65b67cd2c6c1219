import ./samples { crossed_wires, town_named, wire_between }
import ./solver { solve }

fn is_dead_end(town: Town, marks: Marks) -> Bool {
  town.wires.any(wire => marks.is_faulty(wire))
    or any index in 0..town.blocks.size { DeadEnd.block(index).is_shown_in(town, marks) }
}

// Takes every plain step from every position, with no sketch.
fn fewest_steps(town: Town, supposed: Marks) -> Int? {
  var positions: List<Marks> = [supposed]
  for taken in 0..=6 {
    if positions.any(marks => is_dead_end(town, marks)) { return taken }
    if taken == 6 { break }
    var next = Map<Cells, Marks>()
    for marks in positions {
      for step in deductions(town, marks) {
        var later = copy marks
        step.write_on(edit later)
        next[cells_of(later, town)] = later
      }
    }

    positions = next.values()
  }

  none
}

// The arrows that can be ruled out, each with the number of steps that it takes.
fn refuted_slowly(town: Town, marks: Marks) -> Set<(Wire, Int)> {
  var refuted = Set<(Wire, Int)>()
  for arrow in town.wires + town.wires.map(wire => wire.reversed()) {
    if marks.arrow_step(arrow) is not none { continue }
    var supposed = copy marks
    supposed.draw_arrow(arrow, arrow.gap)
    if fewest_steps(town, supposed) is some(count) { refuted.add((arrow, count)) }
  }

  refuted
}

fn refuted(found: [Deduction]) -> List<(Wire, Int)> {
  found.map(it => {
    :lead(wire, step, :supposing(steps, _)) = it else panic("that's a plain step")
    (if step > 0 { wire.reversed() } else { wire }, Int(steps.size))
  })
}

test "where Crossed Wires stalls, three steps show that B2 can't lead C2" {
  town = crossed_wires()
  expect refuted(suppositions(town, solve(town))).has((wire_between(town, "C2", "B2"), 3))
}

test "the search finds every supposition in its fewest steps, as a slow one does" {
  set_time_limit(5m)

  // The city has a supposition of one step, which is rare.
  var lengths = Set<Int>()
  for slug in List.filled_by(60, seed => "borough-{seed}") + ["city-91"] {
    // With fewer numbers, plain steps often stall.
    var town = town_named(slug)
    for index in 0..town.blocks.size {
      if town.blocks[index].turns.take() is none { continue }
      marks = solve(town)
      found = refuted(candidates(town, marks))
      expect Set.of(found) == refuted_slowly(town, marks)
      expect found == refuted(suppositions(town, marks)) and found == found.sorted_by(it => it.1)
      for (_, length) in found { lengths.add(length) }
    }
  }

  expect lengths == Set.of([1, 2, 3, 4, 5, 6])
}
