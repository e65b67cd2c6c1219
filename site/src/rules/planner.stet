// Makes up towns. The same plan and seed always give the same town.
import random { Rng }
import ./fairness { is_fair, one_answer_is_fair }
import ./grid { Junction, Lot, cover_exactly }
import ./marks { Marks }
import ./phase { full_turn }
import ./solver { deductions, needs_no_guess, solve }
import ./town { Dials, Town }

// A draft is thrown away after this many tries in a row that get no further.
const patience = 60

// A town shows more than `numbers` of its blocks' numbers only if it can't be solved without them.
pub data Plan { columns: Int, rows: Int, long_blocks: Int = 0, numbers: Int }
  where columns >= 2 and rows >= 2

pub fn build(plan: Plan, seed: Int) -> Town {
  claim is_fair(result) and needs_no_guess(result)

  var rng = random.new(seed)
  loop {
    if draft(plan, edit rng) is some(town) and needs_no_guess(town) {
      proof one_answer_is_fair(town)
      return town
    }
  }
}

// Starts from random positions, and moves one generator at a time. A move is kept unless
// it makes deduction stop sooner.
fn draft(plan: Plan, edit rng: Rng) -> Town? {
  claim if result is some(town) { town.is_well_laid_out() and has_few_zeros(town) }

  lots = lay_out(plan, edit rng)
  known = Junction { column: rng.below(plan.columns), row: rng.below(plan.rows) }
  var dials = scatter(plan, edit rng)
  var town = try survey(plan, lots, dials, known)
  var stuck = unsolved(town), tries_left = patience
  while tries_left > 0 {
    tries_left -= 1
    junction = junction_to_move(stuck, town, edit rng)
      else return with_fewer_numbers(town, plan.numbers, edit rng)
    var moved = dials
    moved[junction] = rng.below(full_turn)
    changed = survey(plan, lots, moved, known) else continue
    still_stuck = unsolved(changed)
    if still_stuck.size < stuck.size { tries_left = patience }
    if still_stuck.size <= stuck.size { (dials, town, stuck) = (moved, changed, still_stuck) }
  }

  none
}

// A corner between two equal dials is ambiguous wherever it's put, so sometimes a neighbor has to
// move instead.
pub fn junction_to_move(stuck: [Junction], town: Town, edit rng: Rng) -> Junction? {
  junction = try rng.choice(stuck)
  if rng.below(3) == 0 { rng.choice(town.wires_into(junction))?.from } else { junction }
}

pub fn survey(plan: Plan, lots: [Lot], dials: Dials, known: Junction) -> Town? {
  town = try Town.survey(plan.columns, plan.rows, lots, dials, known)
  if has_few_zeros(town) { town } else { none }
}

// A meter that reads 0 leaves nothing to work out, so only large towns have any.
pub fn has_few_zeros(town: Town) -> Bool {
  town.wires.count(wire => wire.gap == 0) <= town.wires.size / 20
}

pub fn lay_out(plan: Plan, edit rng: Rng) -> List<Lot> {
  claim cover_exactly(result, plan.columns, plan.rows)

  var lots = grid.square_lots(plan.columns, plan.rows)
  fewest = lots.size - plan.long_blocks
  for lot in rng.sample(lots, lots.size) {
    invariant cover_exactly(lots, plan.columns, plan.rows)

    (right, down) = if rng.below(2) == 0 { (1, 0) } else { (0, 1) }
    beside = Lot { top_left: lot.top_left.moved(right, down) }
    if lots.size > fewest and lots.has(beside) and lots.find(lot) is some(index) {
      // The long lot gains just the square that's lost with `beside`, which is listed only once.
      proof without_a_lot(lots, beside)
      prove beside.covers(beside.top_left) and lots.count(other => other == beside) == 1
      lots[index] = Lot { ..lot, width: 1 + right, height: 1 + down }
      prove lots.count(other => other == beside) == 1
      proof without_a_lot(lots, beside)
      lots.retain(other => other != beside)
    }
  }

  lots
}

proof fn without_a_lot(lots: [Lot], gone: Lot) {
  claim every square: Junction {
    lots.filter(lot => lot != gone).count(lot => lot.covers(square))
      == lots.count(lot => lot.covers(square))
        - if gone.covers(square) { lots.count(lot => lot == gone) } else { 0 }
  }
}

// Random positions, in which neighbors are from one to five steps apart.
pub fn scatter(plan: Plan, edit rng: Rng) -> Dials {
  var dials = Dials()
  for junction in grid.junctions(plan.columns, plan.rows) {
    neighbors = [junction.moved(-1, 0), junction.moved(0, -1)].filter_map(it => dials.get(it))
    var position = rng.below(full_turn)
    while neighbors.any(other => (position - other) % 6 == 0) { position = rng.below(full_turn) }
    dials[junction] = position
  }

  dials
}

// The generators that deduction doesn't reach. A town counts as wholly unsolved unless one of its
// first deductions is about a wire at the known generator. That usually comes from a block beside
// it that shows a turn. But counting along a meter of 0 will do, and then the first lead may have
// to be found elsewhere.
fn unsolved(town: Town) -> List<Junction> {
  start = Marks.start(town)
  can_start = deductions(town, start).any(it => it.wire().touches(town.known))
  reached = if can_start { solve(town) } else { start }
  town.junctions().filter(junction => not reached.dials.has(junction))
}

fn with_fewer_numbers(take town: Town, wanted: Int, edit rng: Rng) -> Town {
  proved require town.is_well_laid_out()
  claim result.is_well_laid_out() and result.wires == old town.wires

  var order = List.filled_by(town.blocks.size, index => index)
  rng.shuffle(edit order)
  for index in order {
    if town.blocks.count(block => block.turns is not none) <= wanted { break }
    turns = town.blocks[index].turns.take()
    if not unsolved(town).is_empty() { town.blocks[index].turns = turns }
  }

  town
}
