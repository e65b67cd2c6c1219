import ./hints { next_hint }
import ./marks { Marks }
import ./phase { Position }
import ./places { Place, Stop }
import ./samples { town_named }
import ./solver { solve }

type Side = Int where 2 <= it <= 4

fn small_town(columns: Side, rows: Side, seed: Int) -> Town {
  build(
    Plan { columns, rows, long_blocks: seed.floor_mod(2) * (rows - 2), numbers: 1 },
    :plain,
    seed,
  )
}

// Tries all twelve positions of each generator in turn. It shares no arithmetic with the rules.
fn every_answer(town: Town, so_far: List<Int>) -> List<List<Int>> {
  if breaks_a_clue(town, so_far) { return [] }
  if so_far.size == town.columns * town.rows { return [so_far] }
  List.filled_by(12, next => next).flat_map(next => every_answer(town, so_far + [next]))
}

fn breaks_a_clue(town: Town, so_far: [Int]) -> Bool {
  if position_of(town.known, town, so_far) is some(known) and known != town.known_position {
    return true
  }

  for block in town.blocks {
    var steps = List<Int>()
    for wire in block.wires {
      from = position_of(wire.from, town, so_far) else continue
      to = position_of(wire.to, town, so_far) else continue
      step = (to - from + 18) % 12 - 6
      if step.abs() != wire.gap { return true }
      steps.push(step)
    }

    is_closed = steps.size == block.wires.size
    if is_closed and block.turns is some(turns) and steps.sum() != 12 * turns { return true }
  }

  false
}

fn position_of(junction: Junction, town: Town, so_far: [Int]) -> Int? {
  so_far.get(junction.row * town.columns + junction.column)
}

test "a search of every position finds just the answer that's deduced" {
  town = small_town(each(2, 3, 4), each(2, 3, 4), each(0..6))
  dials = solve(town).dials
  expect every_answer(town, [])
    == [town.junctions().map(junction => Int(dials.get(junction) else -1))]
}

test "following the hints lights a town, whatever was marked on it" (
  seed: u8,
  dials: List<(u8, Position)>,
  arrows: List<(u8, Bool)>,
) {
  town = small_town(3, 3, seed)
  junctions = town.junctions().filter(junction => junction != town.known)
  var marks = Marks.start(town)
  for (pick, position) in dials { marks.dials[junctions[pick % junctions.size]] = position }
  for (pick, is_ahead) in arrows {
    marks.draw_arrow(town.wires[pick % town.wires.size], if is_ahead { 1 } else { -1 })
  }

  for _ in 0..junctions.size + town.wires.size {
    hint = next_hint(town, marks) else break
    hint.deduction.write_on(edit marks)
  }

  expect town.is_solved_by(marks.dials)
}

test "a town has the size and the long blocks of its plan, and is the same each time" {
  plan = Plan { columns: 5, rows: 4, long_blocks: 2, numbers: 5 }
  town = build(plan, :plain, 7)
  expect town.blocks.size == 10 and town.wires.size == 29
  expect town.blocks.count(block => block.wires.size == 6) == 2
  expect town.blocks.any(block => block.turns is none)
  expect town == build(plan, :plain, 7) and town != build(plan, :plain, 8)
}

test "the same search finds one answer to each town of the tour" {
  set_time_limit(120s)
  expect every_answer(Place.tour(Stop.all[each(0..12)]).town(), []).size == 1
}

test "the same search finds one answer to Crossed Wires, and to each of twenty Hard Boroughs" {
  expect every_answer(town_named("hard-lesson"), []) == [[0, 11, 6, 9, 5, 6, 8, 1, 1, 8, 10, 2]]
  for seed in 0..20 {
    expect every_answer(town_named("hard-borough-{seed}"), []).size == 1
  }
}
