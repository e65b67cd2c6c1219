// How hard a town is, and the quick estimates of that which guide the planner.
import ./grid { Junction }
import ./sketch { Cells, Entry, Sketch }
import ./solver { has_one_answer, needs_no_guess }
import ./supposition_search { shortest_chain, solve_by_supposing }
import ./town { Dials, Town }

// The planner throws a draft away after `patience` tries in a row that get no further.
pub table Difficulty | patience: Int {
  plain              | 60
  hard               | 200
}

// Looking for longer suppositions in every draft would take several times as long.
const longest_planned = 4

pub fn Difficulty.is_met_by(self, town: Town) -> Bool {
  match self {
    :plain => needs_no_guess(town)
    :hard => is_hard(town)
  }
}

// Whether suppositions finish the town, and plain steps don't even if every loop counts as shown.
pub fn is_hard(town: Town) -> Bool {
  claim if result { has_one_answer(town) and not needs_no_guess(town) }

  not needs_no_guess(town)
    and not falls_with_every_loop_shown(town)
    and town.is_solved_by(solve_by_supposing(town).dials)
}

// The generators that plain steps don't reach. It's none if the town has no start at the known
// generator, which is where the advice sends a player. That's a first arrow, from a block beside it
// that shows a turn. In a plain town a meter of 0 will do too, and then the first arrow may have to
// be found elsewhere.
pub fn unsolved(town: Town, difficulty: Difficulty) -> List<Junction>? {
  can_copy =
    difficulty == :plain and town.wires.any(wire => wire.gap == 0 and wire.touches(town.known))
  if not can_copy and town.starting_block() is none { return none }
  sketch = Sketch(town)
  at_known = town.wires_into(town.known).map(wire => sketch.arrow(wire, wire.gap).cell)
  has_first_arrow = sketch.opening(town).any(entry => entry.value != 0 and at_known.has(entry.cell))
  if not can_copy and not has_first_arrow { return none }
  cells = plain_steps(sketch, town)
  town.junctions().filter(junction => cells[sketch.dial_cell(junction)] is none)
}

fn plain_steps(sketch: Sketch, town: Town) -> Cells {
  var cells = sketch.blank()
  _ = sketch.fill_in(sketch.opening(town), edit cells)
  cells
}

fn falls_with_every_loop_shown(town: Town) -> Bool {
  is_full(plain_steps(Sketch(town, shows_every_loop: true), town))
}

// A quicker `is_hard`, which may miss a town. It only supposes the wrong arrows, and only round the
// generator whose move made the plain steps stall.
pub fn looks_hard(town: Town, answer: Dials, moved: Junction) -> Bool {
  sketch = Sketch(town)
  arrows = town.blocks
    .filter(block => block.touches(moved))
    .flat_map(block => block.wires.map(wire => sketch.arrow(wire, -wire.step_in(answer))))
  var cells = plain_steps(sketch, town)
  while arrows.first_where(it => shortest_chain(it, longest_planned, sketch, cells) is not none)
      is some(wrong) {
    _ = sketch.fill_in([Entry { ..wrong, value: -wrong.value }], edit cells)
  }

  is_full(cells) and not falls_with_every_loop_shown(town)
}

fn is_full(cells: Cells) -> Bool { cells.all(cell => cell is not none) }
