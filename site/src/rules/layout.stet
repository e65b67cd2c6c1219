// The random start of a town: its lots, its known generator, and its first positions.
import random { Rng }
import ./grid { Junction, Lot, cover_exactly }
import ./phase { full_turn }
import ./town { Dials, Town }

// A plain town shows more than `numbers` of its blocks' numbers only if it can't be solved without
// them. A hard one shows just that many.
pub data Plan { columns: Int, rows: Int, long_blocks: Int = 0, numbers: Int }
  where columns >= 2 and rows >= 2

// All of a town but where its generators stand. If `numbered` is none, every lot shows its number.
pub type Layout { plan: Plan, lots: List<Lot>, known: Junction, numbered: List<Lot>? = none }
  claim cover_exactly(@lots, @plan.columns, @plan.rows)
  claim @known.is_within(@plan.columns, @plan.rows)

pub fn Layout.draw(plan: Plan, edit rng: Rng) -> Layout {
  lots = lay_out(plan, edit rng)
  known = Junction { column: rng.below(plan.columns), row: rng.below(plan.rows) }
  Layout { plan, lots, known }
}

pub fn Layout.draw_numbered_lots(edit self, edit rng: Rng) {
  @numbered = rng.sample(@lots, @plan.numbers)
}

// There's no town for these positions if a meter would read six, or too many would read 0.
pub fn Layout.survey(self, dials: Dials) -> Town? {
  claim if result is some(town) { town.is_well_laid_out() and town.has_few_zeros() }

  town = try Town.survey(@plan.columns, @plan.rows, @lots, dials, @known)
  if not town.has_few_zeros() { return none }
  if @numbered is some(lots) { with_numbers_on(lots, town) } else { town }
}

fn with_numbers_on(numbered: [Lot], take town: Town) -> Town {
  proved require town.is_well_laid_out()
  claim result.is_well_laid_out() and result.wires == old town.wires

  for index in 0..town.blocks.size {
    if not numbered.has(town.blocks[index].lot) { town.blocks[index].turns = none }
  }

  town
}

fn lay_out(plan: Plan, edit rng: Rng) -> List<Lot> {
  claim cover_exactly(result, plan.columns, plan.rows)

  var lots = grid.square_lots(plan.columns, plan.rows)
  fewest = lots.size - plan.long_blocks
  for lot in rng.sample(lots, lots.size) {
    invariant cover_exactly(lots, plan.columns, plan.rows)

    (right, down) = if rng.below(2) == 0 { (1, 0) } else { (0, 1) }
    beside = Lot { top_left: lot.top_left.moved(right, down) }
    if lots.size > fewest and lots.has(beside) and lots.find(lot) is some(index) {
      // The long lot gains just the square that's lost with `beside`, which is listed only once.
      proof without_a_lot(lots, beside)
      prove beside.covers(beside.top_left) and lots.count(other => other == beside) == 1
      lots[index] = Lot { ..lot, width: 1 + right, height: 1 + down }
      prove lots.count(other => other == beside) == 1
      proof without_a_lot(lots, beside)
      lots.retain(other => other != beside)
    }
  }

  lots
}

proof fn without_a_lot(lots: [Lot], gone: Lot) {
  claim every square: Junction {
    lots.filter(lot => lot != gone).count(lot => lot.covers(square))
      == lots.count(lot => lot.covers(square))
        - if gone.covers(square) { lots.count(lot => lot == gone) } else { 0 }
  }
}

// Random positions, in which neighbors are from one to five steps apart.
pub fn scatter(plan: Plan, edit rng: Rng) -> Dials {
  var dials = Dials()
  for junction in grid.junctions(plan.columns, plan.rows) {
    neighbors = [junction.moved(-1, 0), junction.moved(0, -1)].filter_map(it => dials.get(it))
    var position = rng.below(full_turn)
    while neighbors.any(other => (position - other) % 6 == 0) { position = rng.below(full_turn) }
    dials[junction] = position
  }

  dials
}
