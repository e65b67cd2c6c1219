// A town is the puzzle as a player sees it. It has the clues, and doesn't keep the answer.
import ./grid { Junction, Lot }
import ./phase { Gap, Position, Step, distance, full_turn, step_between }

// The positions of some or all of the generators.
pub type Dials = Map<Junction, Position>

// A wire, as it's walked in one of its two directions.
pub data Wire { from: Junction, to: Junction, gap: Gap }

pub fn Wire.reversed(self) -> Wire { Wire { from: @to, to: @from, gap: @gap } }

pub fn Wire.name(self) -> Text { "{@from.name()}–{@to.name()}" }

pub fn Wire.touches(self, junction: Junction) -> Bool { @from == junction or @to == junction }

// The end that's ahead, if the walk along the wire takes this step.
pub fn Wire.leader(self, step: Int) -> Junction {
  if step > 0 { @to } else { @from }
}

// Whether both dials are set, and are as far apart as the meter says.
pub fn Wire.fits(self, dials: Dials) -> Bool {
  dials.get(@from) is some(from) and dials.get(@to) is some(to) and distance(from, to) == @gap
}

// How far `to` is ahead of `from`. A wire takes no step until both of its dials are set.
pub fn Wire.step_in(self, dials: Dials) -> Step {
  from = dials.get(@from) else return 0
  to = dials.get(@to) else return 0
  step_between(from, to)
}

// `wires` go clockwise round the lot. `turns` is none unless the block shows a number.
pub data Block { lot: Lot, wires: List<Wire>, turns: Int? }

// Whether the steps round this block may add up to `total`.
pub fn Block.allows(self, total: Int) -> Bool {
  total % full_turn == 0 and (@turns is none or @turns == total / full_turn)
}

pub fn Block.fits(self, dials: Dials) -> Bool {
  @wires.all(wire => wire.fits(dials)) and @allows(total_steps(@wires, dials))
}

pub fn Block.touches(self, junction: Junction) -> Bool { @wires.any(wire => wire.from == junction) }

pub fn total_steps(wires: [Wire], dials: Dials) -> Int {
  wires.sum(wire => Int(wire.step_in(dials)))
}

// Following the steps along any walk leads from its first dial to its last. So the steps round a
// loop always make whole turns, and a block with no number asks for nothing beyond its meters.
pub proof fn steps_lead_to_the_last_dial(
  walk: [Wire],
  dials: Dials,
  first: Position,
  last: Position,
) {
  require walk.size > 0 and walk.all(wire => wire.fits(dials))
  require every i in 1..walk.size { walk[i - 1].to == walk[i].from }
  require dials.get(walk[0].from) == first and dials.get(walk[walk.size - 1].to) == last
  claim (first + total_steps(walk, dials) - last) % 12 == 0

  if walk.size > 1 and dials.get(walk[walk.size - 1].from) is some(previous) {
    steps_lead_to_the_last_dial(walk[..walk.size - 1], dials, first, previous)
  }
}

// `wires` has each wire once, running to the right or down.
pub data Town {
  columns: Int,
  rows: Int,
  wires: List<Wire>,
  blocks: List<Block>,
  known: Junction,
  known_position: Position,
}

// Reads the meters and counts every block's turns, in a town whose generators stand at `dials`.
// There's no such town if a wire would have the gap of six.
pub fn Town.survey(columns: Int, rows: Int, lots: [Lot], dials: Dials, known: Junction) -> Town? {
  var blocks = List<Block>(), wires = Set<Wire>()
  for lot in lots {
    block = try survey_block(lot, dials)
    for wire in block.wires { wires.add(in_reading_order(wire)) }
    blocks.push(block)
  }

  Town { columns, rows, wires: wires.keys(), blocks, known, known_position: try dials.get(known) }
}

fn survey_block(lot: Lot, dials: Dials) -> Block? {
  edge = lot.edge()
  var wires = List<Wire>()
  for i, from in edge {
    to = edge[(i + 1) % edge.size]
    gap = try Gap.of(distance(try dials.get(from), try dials.get(to)))
    wires.push(Wire { from, to, gap })
  }

  Block { lot, turns: total_steps(wires, dials) / full_turn, wires }
}

fn in_reading_order(wire: Wire) -> Wire {
  if wire.from.column < wire.to.column or wire.from.row < wire.to.row {
    wire
  } else {
    wire.reversed()
  }
}

pub fn Town.has(self, junction: Junction) -> Bool {
  0 <= junction.column < @columns and 0 <= junction.row < @rows
}

pub fn Town.has_wire(self, wire: Wire) -> Bool { @wires.has(wire) or @wires.has(wire.reversed()) }

pub fn Town.junctions(self) -> List<Junction> { grid.junctions(@columns, @rows) }

// The wires at a junction, each walked toward it.
pub fn Town.wires_into(self, junction: Junction) -> List<Wire> {
  @wires.filter(wire => wire.to == junction)
    + @wires.filter(wire => wire.from == junction).map(wire => wire.reversed())
}

// Whether these dials turn the lights on.
pub fn Town.is_solved_by(self, dials: Dials) -> Bool {
  claim if result { dials.get(@known) == @known_position }
  claim if result {
    every wire in @wires {
      dials.get(wire.from) is some(a)
        and dials.get(wire.to) is some(b)
        and ((a - b).abs() == wire.gap or (a - b).abs() == 12 - wire.gap)
    }
  }

  claim if result {
    every block in @blocks {
      if block.turns is some(turns) { total_steps(block.wires, dials) == 12 * turns }
    }
  }

  dials.get(@known) == @known_position
    and @wires.all(wire => wire.fits(dials))
    and @blocks.all(block => block.fits(dials))
}
