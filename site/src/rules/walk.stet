// A clockwise walk round a block, as far as the player's marks decide it.
import ./grid { Junction }
import ./marks { Marks }
import ./phase { Position, Step, advance }
import ./town { Block, Town, Wire }

// `step` is none until it's decided which end of the wire leads.
pub data Leg { wire: Wire, step: Step? }

// `start` is the position of the dial that the walk sets out from, if the block has one that's set.
pub data Walk { start: Position?, legs: List<Leg> }

pub data Landing { junction: Junction, position: Position }

pub type Outcome =
  | unfinished
  | wrong_total
  | misses_dial(Landing)  // The total is right, but a dial on the way is set to something else.
  | closed

// Sets out from the known generator if it can, and otherwise from the first dial that's set.
pub fn Walk.around(block: Block, town: Town, marks: Marks) -> Walk {
  first_set = block.wires.find_where(wire => marks.dials.has(wire.from)) else 0
  first = block.wires.find_where(wire => wire.from == town.known) else first_set
  wires = block.wires[first..] + block.wires[..first]
  Walk {
    start: marks.dials.get(wires[0].from),
    legs: wires.map(wire => Leg { wire, step: marks.shown_step(wire) }),
  }
}

pub fn Walk.total(self) -> Int { @legs.sum(leg => Int(leg.step else 0)) }

// Where counting puts each generator on the way, up to the first leg that's undecided.
pub fn Walk.landings(self) -> List<Landing> {
  var position = @start else return []
  var landings = List<Landing>()
  for leg in @legs {
    position = advance(position, leg.step else break)
    landings.push(Landing { junction: leg.wire.to, position })
  }

  landings
}

pub fn outcome(block: Block, town: Town, marks: Marks) -> Outcome {
  walk = Walk.around(block, town, marks)
  if walk.legs.any(leg => leg.step is none) { return :unfinished }
  if not block.allows(walk.total()) { return :wrong_total }
  for landing in walk.landings() {
    if marks.dials.get(landing.junction) is some(shown) and shown != landing.position {
      return :misses_dial(landing)
    }
  }

  :closed
}

pub fn Outcome.is_wrong(self) -> Bool { self is :wrong_total | :misses_dial(_) }
