// Makes up hard towns. The same plan and seed always give the same town.
import random { Rng }
import ./fairness { is_fair, one_answer_is_fair }
import ./grid { Junction, Lot, cover_exactly }
import ./phase { full_turn }
import ./planner { Plan, has_few_zeros, junction_to_move, lay_out, scatter, survey }
import ./sketch { Cells, Entry, Sketch }
import ./solver { has_one_answer, needs_no_guess }
import ./supposition { shortest_chain, solve_by_supposing }
import ./town { Dials, Town }

// A draft is thrown away after this many tries in a row that get no further.
const patience = 200

// Looking for longer suppositions in every draft would take several times as long.
const longest_planned = 4

// Whether suppositions finish the town, and plain steps don't even if every loop counts as shown.
pub fn is_hard(town: Town) -> Bool {
  claim if result { has_one_answer(town) and not needs_no_guess(town) }

  not needs_no_guess(town)
    and not falls_with_every_loop_shown(town)
    and town.is_solved_by(solve_by_supposing(town).dials)
}

pub fn build(plan: Plan, seed: Int) -> Town {
  claim is_fair(result) and is_hard(result)

  // With the planner's own numbers, a hard town would begin as a copy of its namesake.
  var rng = random.stream(seed, 1)
  loop {
    if draft(plan, edit rng) is some(town) and is_hard(town) {
      proof one_answer_is_fair(town)
      return town
    }
  }
}

// Moves one generator at a time until plain steps finish the town, as the planner does. Then it
// wanders among such towns, until one more move leaves a town that needs a supposition.
fn draft(plan: Plan, edit rng: Rng) -> Town? {
  claim if result is some(town) { town.is_well_laid_out() and has_few_zeros(town) }

  lots = lay_out(plan, edit rng)
  known = Junction { column: rng.below(plan.columns), row: rng.below(plan.rows) }
  numbered = rng.sample(lots, plan.numbers)
  var dials = scatter(plan, edit rng)
  var town = with_numbers_on(numbered, try survey(plan, lots, dials, known))
  var stuck = try unsolved(town), tries_left = patience
  while tries_left > 0 {
    tries_left -= 1
    junction =
      try junction_to_move(if stuck.is_empty() { town.junctions() } else { stuck }, town, edit rng)
    var moved = dials
    moved[junction] = rng.below(full_turn)
    if moved[junction] == dials[junction] { continue }
    changed = with_numbers_on(numbered, survey(plan, lots, moved, known) else continue)
    still_stuck = unsolved(changed) else continue

    // Where only one or two generators are stuck, they nearly always have a second answer.
    if stuck.is_empty() and still_stuck.size > 2 and looks_hard(changed, moved, junction) {
      return changed
    }

    if still_stuck.size < stuck.size { tries_left = patience }
    if still_stuck.size <= stuck.size { (dials, town, stuck) = (moved, changed, still_stuck) }
  }

  none
}

fn with_numbers_on(numbered: [Lot], take town: Town) -> Town {
  proved require town.is_well_laid_out()
  claim result.is_well_laid_out() and result.wires == old town.wires

  for index in 0..town.blocks.size {
    if not numbered.has(town.blocks[index].lot) { town.blocks[index].turns = none }
  }

  town
}

// The generators that plain steps don't reach. It's none unless there's a first arrow to be found
// at the known generator, which is where the advice sends a player.
fn unsolved(town: Town) -> List<Junction>? {
  _ = try town.starting_block()
  sketch = Sketch(town)
  opening = sketch.opening(town)
  at_known = town.wires_into(town.known).map(wire => sketch.arrow(wire, wire.gap).cell)
  if not opening.any(entry => entry.value != 0 and at_known.has(entry.cell)) { return none }
  cells = plain_steps(sketch, town)
  town.junctions().filter(junction => cells[sketch.dial_cell(junction)] is none)
}

fn plain_steps(sketch: Sketch, town: Town) -> Cells {
  var cells = sketch.blank()
  _ = sketch.fill_in(sketch.opening(town), edit cells)
  cells
}

fn falls_with_every_loop_shown(town: Town) -> Bool {
  is_full(plain_steps(Sketch(town, shows_every_loop: true), town))
}

// A quicker `is_hard`, which may miss a town. It only supposes the wrong arrows, and only round the
// generator whose move made the plain steps stall.
fn looks_hard(town: Town, answer: Dials, moved: Junction) -> Bool {
  sketch = Sketch(town)
  arrows = town.blocks
    .filter(block => block.touches(moved))
    .flat_map(block => block.wires.map(wire => sketch.arrow(wire, -wire.step_in(answer))))
  var cells = plain_steps(sketch, town)
  while arrows.first_where(it => shortest_chain(it, longest_planned, sketch, cells) is not none)
      is some(wrong) {
    _ = sketch.fill_in([Entry { ..wrong, value: -wrong.value }], edit cells)
  }

  is_full(cells) and not falls_with_every_loop_shown(town)
}

fn is_full(cells: Cells) -> Bool { cells.all(cell => cell is not none) }
