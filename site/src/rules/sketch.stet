// The plain steps again, on a town that's been reduced to numbers. A search for suppositions tries
// thousands of steps, which would take seconds with Marks. No hint is given on its word alone,
// since `Deduction.follows_from` checks each one.
import ./deduction { Deduction }
import ./grid { Junction }
import ./marks { Marks }
import ./phase { advance, distance, step_between }
import ./town { Block, Town, Wire }

// Each dial's position, row by row, and then the step along each of the town's wires.
pub type Cells = List<Int?>

pub data Entry { cell: Size, value: Int }

// A wire as it's walked from the dial in cell `from`. `sign` is −1 if its own cell runs the other
// way.
data Side { from: Size, cell: Size, sign: Int, gap: Int }

// `closings` has each choice of steps that closes the loop.
data Ring { sides: List<Side>, closings: List<List<Entry>>, is_always_shown: Bool }

// Where a step may be found: round a block, or on the wires into a dial.
type Site = ring(index: Size) | dial(cell: Size)

// `readers` has, for each cell, the sites that depend on it.
pub type Sketch {
  columns: Int,
  sides_into: List<List<Side>>,
  rings: List<Ring> = [],
  readers: List<List<Site>>,
}

pub fn Sketch.new(town: Town, shows_every_loop: Bool = false) -> Sketch {
  dials = town.columns * town.rows
  var sketch = Sketch {
    columns: town.columns,
    sides_into: List.filled(dials, List<Side>()),
    readers: List.filled(dials + town.wires.size, List<Site>()),
  }

  for cell in 0..dials { sketch.readers[cell].push(:dial(cell)) }
  for i, wire in town.wires {
    (from, to, cell) = (sketch.dial_cell(wire.from), sketch.dial_cell(wire.to), dials + i)
    sketch.add_side(to, Side { from, cell, sign: 1, gap: wire.gap })
    sketch.add_side(from, Side { from: to, cell, sign: -1, gap: wire.gap })
  }

  for index, block in town.blocks {
    sides = block.wires.map(wire => sketch.side_of(wire))
    is_always_shown = shows_every_loop or block.turns is not none
    for side in sides {
      sketch.readers[side.cell].push(:ring(index))
      if not is_always_shown { sketch.readers[side.from].push(:ring(index)) }
    }

    sketch.rings.push(Ring { closings: closings_of(block, sides), sides, is_always_shown })
  }

  sketch
}

fn Sketch.add_side(edit self, to: Size, side: Side) {
  @sides_into[to].push(side)
  @readers[side.from].push(:dial(to))
  @readers[side.cell].push(:dial(to))
}

// The known generator, the meters of 0, and the arrows that a block's number settles by itself.
pub fn Sketch.opening(self, town: Town) -> List<Entry> {
  var found = town.wires.filter(wire => wire.gap == 0).map(wire => @arrow(wire, 0))
  found.push(Entry { cell: @dial_cell(town.known), value: town.known_position })
  blank = @blank()
  for ring in @rings { _ = ring.add_entries(blank, edit found) }
  found
}

pub fn Sketch.blank(self) -> Cells { List.filled(@readers.size, none) }

pub fn cells_of(marks: Marks, town: Town) -> Cells {
  town.junctions().map(junction => marks.dials.get(junction).map(position => Int(position)))
    + town.wires.map(wire => marks.arrow_step(wire).map(step => Int(step)))
}

pub fn Sketch.dial_cell(self, junction: Junction) -> Size {
  junction.row * @columns + junction.column
}

pub fn Sketch.arrow(self, wire: Wire, step: Int) -> Entry { @side_of(wire).taking(step) }

pub fn Sketch.entry_for(self, deduction: Deduction) -> Entry {
  match deduction {
    :lead(wire, step, _) => @arrow(wire, step)
    :count(wire, position) => Entry { cell: @dial_cell(wire.to), value: position }
  }
}

fn Sketch.side_of(self, wire: Wire) -> Side {
  from = @dial_cell(wire.from)
  @sides_into[@dial_cell(wire.to)].first_where(side => side.from == from)
    else panic("that wire isn't the town's")
}

fn Side.taking(self, step: Int) -> Entry { Entry { cell: @cell, value: step * @sign } }

fn closings_of(block: Block, sides: [Side]) -> List<List<Entry>> {
  var closings = List<List<Entry>>(), steps = List.filled(sides.size, 0)
  for backward in 0..1 << sides.size {
    for i, side in sides {
      steps[i] = if (backward >> i) % 2 == 1 { -side.gap } else { side.gap }
    }

    if block.allows(steps.sum()) {
      closings.push(List.filled_by(sides.size, i => sides[i].taking(steps[i])))
    }
  }

  closings
}

// Makes an entry, and adds to `found` the plain steps that it opens up, perhaps with repeats. This
// and the functions below return false at a dead end.
pub fn Sketch.enter(self, entry: Entry, edit cells: Cells, edit found: List<Entry>) -> Bool {
  cells[entry.cell] = entry.value
  for site in @readers[entry.cell] {
    is_open = match site {
      :ring(index) => @rings[index].add_entries(cells, edit found)
      :dial(to) => add_entries_at(to, @sides_into[to], cells, edit found)
    }

    if not is_open { return false }
  }

  true
}

// Makes these entries, and takes plain steps from them until none is left.
pub fn Sketch.fill_in(self, take waiting: List<Entry>, edit cells: Cells) -> Bool {
  while waiting.pop() is some(entry) {
    if cells[entry.cell] is none and not @enter(entry, edit cells, edit waiting) { return false }
  }

  true
}

fn Ring.add_entries(self, cells: Cells, edit found: List<Entry>) -> Bool {
  if not @is_always_shown and @sides.all(side => cells[side.from] is none) { return true }
  first = @closings.find_where(closing => can_all_be_made(closing, cells)) else return false
  for i, entry in @closings[first] {
    if cells[entry.cell] is none
        and @closings.all(other => other[i] == entry or not can_all_be_made(other, cells)) {
      found.push(entry)
    }
  }

  true
}

fn add_entries_at(to: Size, sides: [Side], cells: Cells, edit found: List<Entry>) -> Bool {
  for side in sides {
    from = cells[side.from] else continue
    if cells[to] is some(shown) {
      step = step_between(from, shown)
      if step.abs() != side.gap or not can_be_made(side.taking(step), cells) { return false }
      if cells[side.cell] is none { found.push(side.taking(step)) }
    } else if cells[side.cell] is some(step) {
      found.push(Entry { cell: to, value: advance(from, step * side.sign) })
    } else {
      for step in [side.gap, -side.gap] {
        landed = advance(from, step)
        if sides.any(other => cells[other.from] is some(it) and distance(it, landed) != other.gap) {
          found.push(side.taking(-step))
        }
      }
    }
  }

  true
}

fn can_be_made(entry: Entry, cells: Cells) -> Bool {
  cells[entry.cell] is none or cells[entry.cell] == entry.value
}

fn can_all_be_made(entries: [Entry], cells: Cells) -> Bool {
  entries.all(entry => can_be_made(entry, cells))
}
