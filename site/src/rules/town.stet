// A town is the puzzle as a player sees it. It has the clues, and doesn't keep the answer.
import ./grid { Junction, Lot, cover_exactly }
import ./phase { Gap, Position, Step, distance, full_turn, step_between }

// The positions of some or all of the generators.
pub type Dials = Map<Junction, Position>

// A wire, as it's walked in one of its two directions.
pub data Wire { from: Junction, to: Junction, gap: Gap }

pub fn Wire.reversed(self) -> Wire { Wire { from: @to, to: @from, gap: @gap } }

// Whether it's the same wire, either way round.
pub fn Wire.coincides_with(self, other: Wire) -> Bool { self == other or self == other.reversed() }

pub fn Wire.name(self) -> Text { "{@from.name()}–{@to.name()}" }

pub fn Wire.touches(self, junction: Junction) -> Bool { @from == junction or @to == junction }

// The end that's ahead, if the walk along the wire takes this step.
pub fn Wire.leader(self, step: Int) -> Junction {
  if step > 0 { @to } else { @from }
}

// Whether both dials are set, and are as far apart as the meter says.
pub fn Wire.fits(self, dials: Dials) -> Bool {
  dials.get(@from) is some(from) and dials.get(@to) is some(to) and distance(from, to) == @gap
}

// How far `to` is ahead of `from`. A wire takes no step until both of its dials are set.
pub fn Wire.step_in(self, dials: Dials) -> Step {
  from = dials.get(@from) else return 0
  to = dials.get(@to) else return 0
  step_between(from, to)
}

// `wires` go clockwise round the lot. `turns` is none unless the block shows a number.
pub data Block { lot: Lot, wires: List<Wire>, turns: Int? }

// Whether the steps round this block may add up to `total`.
pub fn Block.allows(self, total: Int) -> Bool {
  total % full_turn == 0 and (@turns is none or @turns == total / full_turn)
}

pub fn Block.fits(self, dials: Dials) -> Bool {
  @wires.all(wire => wire.fits(dials)) and @allows(total_steps(@wires, dials))
}

pub fn Block.touches(self, junction: Junction) -> Bool { @wires.any(wire => wire.from == junction) }

// Whether the wires go once round the lot, clockwise, by way of each of its junctions.
pub spec fn Block.rings_its_lot(self) -> Bool {
  @wires.size == 2 * (@lot.width + @lot.height)
    and (every wire in @wires { @lot.has_side(wire.from, wire.to) })
    and (every i in 1..@wires.size { @wires[i - 1].to == @wires[i].from })
    and @wires[@wires.size - 1].to == @wires[0].from
    and (every junction: Junction {
      if @lot.touches(junction) {
        any wire in @wires { wire.from == junction }
      }
    })
}

pub fn total_steps(wires: [Wire], dials: Dials) -> Int {
  wires.sum(wire => Int(wire.step_in(dials)))
}

// Following the steps along any walk leads from its first dial to its last. So the steps round a
// loop always make whole turns, and a block with no number asks for nothing beyond its meters.
pub proof fn steps_lead_to_the_last_dial(
  walk: [Wire],
  dials: Dials,
  first: Position,
  last: Position,
) {
  require walk.size > 0 and walk.all(wire => wire.fits(dials))
  require every i in 1..walk.size { walk[i - 1].to == walk[i].from }
  require dials.get(walk[0].from) == first and dials.get(walk[walk.size - 1].to) == last
  claim (first + total_steps(walk, dials) - last) % 12 == 0

  if walk.size > 1 and dials.get(walk[walk.size - 1].from) is some(previous) {
    steps_lead_to_the_last_dial(walk[..walk.size - 1], dials, first, previous)
  }
}

// `wires` has each wire once, running to the right or down.
pub data Town {
  columns: Int,
  rows: Int,
  wires: List<Wire>,
  blocks: List<Block>,
  known: Junction,
  known_position: Position,
}

// Whether the blocks fill the town, and its wires are just the ones round them.
pub spec fn Town.is_well_laid_out(self) -> Bool {
  @columns >= 2
    and @rows >= 2
    and @has(@known)
    and cover_exactly(@blocks.map(block => block.lot), @columns, @rows)
    and (every block in @blocks { block.rings_its_lot() })
    and are_wires_of(@blocks, @wires)
}

spec fn are_wires_of(blocks: [Block], wires: [Wire]) -> Bool {
  (every block in blocks {
    every wire in block.wires { wires.has(in_reading_order(wire)) }
  })
    and (every wire in wires {
      any block in blocks {
        any side in block.wires { in_reading_order(side) == wire }
      }
    })
}

// Every generator is on a wire, and no wire leaves the town.
pub proof fn every_junction_is_wired(town: Town, junction: Junction) {
  require town.is_well_laid_out()
  claim town.has(junction) == any wire in town.wires { wire.touches(junction) }

  if town.has(junction) {
    square = Junction {
      column: min(junction.column, town.columns - 2),
      row: min(junction.row, town.rows - 2),
    }

    prove any block in town.blocks { block.lot.covers(square) and block.lot.touches(junction) }
  } else {
    prove every block in town.blocks { not block.lot.touches(junction) } by {
      lot_is_within(town.blocks.map(it => it.lot), town.columns, town.rows, block.lot, junction)
    }
  }
}

proof fn lot_is_within(lots: [Lot], columns: Int, rows: Int, lot: Lot, junction: Junction) {
  require cover_exactly(lots, columns, rows) and lots.has(lot)
  claim if lot.touches(junction) { junction.is_within(columns, rows) }

  square = Junction {
    column: max(junction.column - 1, lot.top_left.column),
    row: max(junction.row - 1, lot.top_left.row),
  }

  prove if lot.touches(junction) {
    lot.covers(square) and lots.count(it => it.covers(square)) > 0
  }
}

// Reads the meters and counts every block's turns, in a town whose generators stand at `dials`.
// There's no such town if a wire would have the gap of six.
pub fn Town.survey(columns: Int, rows: Int, lots: [Lot], dials: Dials, known: Junction) -> Town? {
  claim if result is some(town) {
    town.columns == columns
      and town.rows == rows
      and town.known == known
      and town.blocks.map(block => block.lot) == lots
      and (every block in town.blocks { block.rings_its_lot() })
      and are_wires_of(town.blocks, town.wires)
  }

  var blocks = List<Block>(), wires = Set<Wire>()
  for done, lot in lots {
    invariant blocks.map(block => block.lot) == lots[..done]
    invariant every block in blocks { block.rings_its_lot() }
    invariant are_wires_of(blocks, wires.keys())

    block = try survey_block(lot, dials)
    add_wires(block, edit wires)
    blocks.push(block)
  }

  Town { columns, rows, wires: wires.keys(), blocks, known, known_position: try dials.get(known) }
}

fn add_wires(block: Block, edit wires: Set<Wire>) {
  claim every wire: Wire {
    wires.has(wire)
      == ((old wires).has(wire) or any side in block.wires { in_reading_order(side) == wire })
  }

  for side in block.wires { wires.add(in_reading_order(side)) }
}

fn survey_block(lot: Lot, dials: Dials) -> Block? {
  claim if result is some(block) { block.lot == lot and block.rings_its_lot() }

  edge = lot.edge()
  var wires = List<Wire>()
  for i, from in edge {
    invariant wires.size == i
    invariant every k, wire in wires {
      wire.from == edge[k] and wire.to == edge[(k + 1) % edge.size]
    }

    to = edge[(i + 1) % edge.size]
    gap = try Gap.of(distance(try dials.get(from), try dials.get(to)))
    wires.push(Wire { from, to, gap })
  }

  Block { lot, turns: total_steps(wires, dials) / full_turn, wires }
}

fn in_reading_order(wire: Wire) -> Wire {
  if wire.from.column < wire.to.column or wire.from.row < wire.to.row {
    wire
  } else {
    wire.reversed()
  }
}

pub fn Town.has(self, junction: Junction) -> Bool {
  0 <= junction.column < @columns and 0 <= junction.row < @rows
}

pub fn Town.has_wire(self, wire: Wire) -> Bool { @wires.has(wire) or @wires.has(wire.reversed()) }

pub fn Town.junctions(self) -> List<Junction> { grid.junctions(@columns, @rows) }

// The wires at a junction, each walked toward it.
pub fn Town.wires_into(self, junction: Junction) -> List<Wire> {
  @wires.filter(wire => wire.to == junction)
    + @wires.filter(wire => wire.from == junction).map(wire => wire.reversed())
}

// A meter that reads 0 leaves nothing to work out, so only large towns have any.
pub fn Town.has_few_zeros(self) -> Bool { @wires.count(wire => wire.gap == 0) <= @wires.size / 20 }

// Most towns are started from a block that shows a turn, beside the known generator. If a meter of
// 0 touches that generator, there may be no such block.
pub fn Town.starting_block(self) -> Size? {
  @blocks.find_where(block => block.touches(@known) and (block.turns else 0) != 0)
}

// Whether these dials turn the lights on.
pub fn Town.is_solved_by(self, dials: Dials) -> Bool {
  claim if result { dials.get(@known) == @known_position }
  claim if result {
    every wire in @wires {
      dials.get(wire.from) is some(a)
        and dials.get(wire.to) is some(b)
        and ((a - b).abs() == wire.gap or (a - b).abs() == 12 - wire.gap)
    }
  }

  claim if result {
    every block in @blocks {
      if block.turns is some(turns) { total_steps(block.wires, dials) == 12 * turns }
    }
  }

  dials.get(@known) == @known_position
    and @wires.all(wire => wire.fits(dials))
    and @blocks.all(block => block.fits(dials))
}
