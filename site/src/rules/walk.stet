// A clockwise walk round a block, as far as the player's marks decide it.
import ./grid { Junction }
import ./marks { Marks, right_marks_show_right_steps }
import ./phase { Position, Step, advance }
import ./town { Block, Dials, Town, Wire, total_steps }

// `step` is none until it's decided which end of the wire leads.
pub data Leg { wire: Wire, step: Step? }

// `start` is the position of the dial that the walk sets out from, if the block has one that's set.
pub data Walk { start: Position?, legs: List<Leg> }

pub data Landing { junction: Junction, position: Position }

spec fn are_right(landings: [Landing], answer: Dials) -> Bool {
  every landing in landings { answer.get(landing.junction) == landing.position }
}

pub type Outcome =
  | unfinished
  | wrong_total
  | misses_dial(Landing)  // The total is right, but a dial on the way is set to something else.
  | closed

pub fn Walk.around(block: Block, town: Town, marks: Marks) -> Walk {
  wires = route(block, town, marks)
  Walk {
    start: marks.dials.get(wires[0].from),
    legs: wires.map(wire => Leg { wire, step: marks.shown_step(wire) }),
  }
}

// Sets out from the known generator if it can, and otherwise from the first dial that's set.
fn route(block: Block, town: Town, marks: Marks) -> List<Wire> {
  claim is_permutation(result, block.wires)

  first_set = block.wires.find_where(wire => marks.dials.has(wire.from)) else 0
  first = block.wires.find_where(wire => wire.from == town.known) else first_set
  block.wires[first..] + block.wires[..first]
}

pub fn Walk.total(self) -> Int { @legs.sum(leg => Int(leg.step else 0)) }

// Whether the legs join up, and the start and every decided step are the answer's.
spec fn Walk.is_true_of(self, answer: Dials) -> Bool {
  @legs.size > 0
    and (@start is none or @start == answer.get(@legs[0].wire.from))
    and (every i in 1..@legs.size { @legs[i - 1].wire.to == @legs[i].wire.from })
    and every leg in @legs {
      leg.wire.fits(answer) and (leg.step is none or leg.step == leg.wire.step_in(answer))
    }
}

// Where counting puts each generator on the way, up to the first leg that's undecided.
pub fn Walk.landings(self) -> List<Landing> {
  claim every answer: Dials {
    if @is_true_of(answer) { are_right(result, answer) }
  }

  var position = @start else return []
  var landings = List<Landing>()
  for done, leg in @legs {
    invariant every answer: Dials {
      if @is_true_of(answer) {
        are_right(landings, answer)
          and (done == @legs.size or answer.get(@legs[done].wire.from) == position)
      }
    }

    position = advance(position, leg.step else break)
    landings.push(Landing { junction: leg.wire.to, position })
  }

  landings
}

pub fn outcome(block: Block, town: Town, marks: Marks) -> Outcome {
  walk = Walk.around(block, town, marks)
  if walk.legs.any(leg => leg.step is none) { return :unfinished }
  if not block.allows(walk.total()) { return :wrong_total }
  for landing in walk.landings() {
    if marks.dials.get(landing.junction) is some(shown) and shown != landing.position {
      return :misses_dial(landing)
    }
  }

  :closed
}

pub fn Outcome.is_wrong(self) -> Bool { self is :wrong_total | :misses_dial(_) }

// While a player's marks are right, no block is red, and the loop tool only sets dials rightly.
pub proof fn right_marks_make_a_right_walk(block: Block, town: Town, marks: Marks, answer: Dials) {
  require block.rings_its_lot() and block.fits(answer) and marks.are_true_of(answer)
  claim are_right(Walk.around(block, town, marks).landings(), answer)
  claim not outcome(block, town, marks).is_wrong()

  prove every wire in block.wires {
    if marks.shown_step(wire) is some(step) { step == wire.step_in(answer) }
  } by {
    right_marks_show_right_steps(marks, wire, answer)
  }

  prove Walk.around(block, town, marks).is_true_of(answer)

  total_is_the_blocks(block, town, marks, answer)
}

// If a block's dials are all set and miss one of its clues, it or one of its meters is red.
pub proof fn a_missed_clue_is_red(block: Block, town: Town, marks: Marks) {
  require block.rings_its_lot() and not block.fits(marks.dials)
  require every wire in block.wires { marks.dials.has(wire.from) and marks.dials.has(wire.to) }
  claim outcome(block, town, marks).is_wrong()
    or any wire in block.wires { marks.is_faulty(wire) and marks.is_faulty(wire.reversed()) }

  prove every wire in block.wires { marks.is_faulty(wire) == marks.is_faulty(wire.reversed()) }

  if every wire in block.wires { not marks.is_faulty(wire) } {
    prove every wire in route(block, town, marks) {
      block.wires.has(wire) and marks.shown_step(wire) == wire.step_in(marks.dials)
    }

    prove take_the_steps_of(Walk.around(block, town, marks).legs, marks.dials)
    total_is_the_blocks(block, town, marks, marks.dials)
  }
}

proof fn total_is_the_blocks(block: Block, town: Town, marks: Marks, dials: Dials) {
  require block.rings_its_lot()

  spec walk = Walk.around(block, town, marks)
  claim if take_the_steps_of(walk.legs, dials) { walk.total() == total_steps(block.wires, dials) }

  legs_add_up(walk.legs, route(block, town, marks), dials)
  prove total_steps(route(block, town, marks), dials) == total_steps(block.wires, dials)
}

proof fn legs_add_up(legs: [Leg], wires: [Wire], dials: Dials) {
  require legs.size == wires.size and every i, leg in legs { leg.wire == wires[i] }
  claim if take_the_steps_of(legs, dials) {
    legs.sum(leg => Int(leg.step else 0)) == total_steps(wires, dials)
  }

  if legs.size > 0 {
    legs_add_up(legs[..legs.size - 1], wires[..legs.size - 1], dials)
  }
}

spec fn take_the_steps_of(legs: [Leg], dials: Dials) -> Bool {
  every leg in legs { leg.step == leg.wire.step_in(dials) }
}
