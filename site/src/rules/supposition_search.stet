// Searches for the suppositions that hints give. It misses none, so a town that can be finished by
// them in one order can be finished in whatever order a player takes them.
import ./deduction { DeadEnd, Deduction, most_steps }
import ./marks { Marks }
import ./sketch { Cells, Entry, Sketch, cells_of }
import ./solver { are_forced, deductions, write_all }
import ./town { Town, Wire }

// The plain steps that can be taken, or the suppositions if there are none.
pub fn next_deductions(town: Town, marks: Marks) -> List<Deduction> {
  claim every deduction in result { deduction.follows_from(town, marks) }

  plain = deductions(town, marks)
  if plain.is_empty() { suppositions(town, marks) } else { plain }
}

// Everything that plain steps and suppositions can deduce, starting from the known generator.
pub fn solve_by_supposing(town: Town) -> Marks {
  claim are_forced(result, town)

  var marks = Marks.start(town)
  loop {
    invariant are_forced(marks, town)

    found = next_deductions(town, marks)
    if found.is_empty() { return marks }
    write_all(found, town, edit marks)
  }
}

// All that a supposition can add to marks that have no plain step left, the shortest first.
fn suppositions(town: Town, marks: Marks) -> List<Deduction> {
  claim every deduction in result { deduction.follows_from(town, marks) }

  candidates(town, marks).filter(candidate => candidate.follows_from(town, marks))
}

fn candidates(town: Town, marks: Marks) -> List<Deduction> {
  (sketch, cells) = (Sketch(town), cells_of(marks, town))
  var found = List<(Size, Deduction)>()
  for wire in town.wires {
    for step in [Int(wire.gap), -wire.gap] {
      chain = shortest_chain(sketch.arrow(wire, step), most_steps, sketch, cells) else continue
      found.push((chain.size, refutation(wire, step, chain, sketch, town, copy marks)))
    }
  }

  found.sorted_by(it => it.0).map(it => it.1)
}

// The fewest plain steps that lead from a new arrow to a dead end, so none of them is needless.
pub fn shortest_chain(arrow: Entry, longest: Int, sketch: Sketch, cells: Cells) -> List<Entry>? {
  if cells[arrow.cell] is not none { return none }

  // Most arrows lead to no dead end at all, which is quick to see.
  var scratch = copy cells
  if sketch.fill_in([arrow], edit scratch) { return none }
  scratch = cells
  for room in 1..=longest {
    if chain_after(arrow, room, [], [], sketch, edit scratch) is some(chain) { return chain }
  }

  none
}

// `waiting` has the steps that were open before this entry. The same steps can be taken in many
// orders, so once every chain that has some step has been tried, that step is passed over.
fn chain_after(
  entry: Entry,
  room: Int,
  waiting: [Entry],
  take passed_over: List<Entry>,
  sketch: Sketch,
  edit cells: Cells,
) -> List<Entry>? {
  var choices = List<Entry>()
  if not sketch.enter(entry, edit cells, edit choices) { return some([]) }

  // A chain is easier to follow if each step comes straight after the one that it rests on.
  if room > 0 { choices.extend(waiting) } else { choices.clear() }
  for i, next in choices {
    if cells[next.cell] is not none or passed_over.has(next) { continue }
    rest = chain_after(next, room - 1, choices[i + 1..], copy passed_over, sketch, edit cells)
    if rest is some(chain) { return [next] + chain }
    passed_over.push(next)
  }

  cells[entry.cell] = none
  none
}

// The deduction that the walk along `wire` doesn't take this step, with the chain's reasons.
fn refutation(
  wire: Wire,
  step: Int,
  chain: [Entry],
  sketch: Sketch,
  town: Town,
  take marks: Marks,
) -> Deduction {
  marks.draw_arrow(wire, step)
  var steps = List<Deduction>()
  for entry in chain {
    next = deductions(town, marks).first_where(it => sketch.entry_for(it) == entry)
      else panic("a sketch takes only plain steps")
    next.write_on(edit marks)
    steps.push(next)
  }

  places = List.filled_by(town.blocks.size, index => DeadEnd.block(index))
    + town.wires.map(it => DeadEnd.meter(it))
  dead_end = places.first_where(it => it.is_shown_in(town, marks))
    else panic("a sketch stops only at a dead end")
  :lead(wire, -step, :supposing(steps, dead_end))
}
