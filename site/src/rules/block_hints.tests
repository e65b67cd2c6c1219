import ./deduction { Conflict }
import ./hints { next_hint }
import ./samples {
  at, crossed_wires, dials_of, follow_hints, pair_of_blocks, scribbles, town_named, wire_between,
}
import ./solver { solve }
import ./town { Wire }

// Arrows are given as "B1>A1", where B1 leads.
fn with_arrows(take marks: Marks, town: Town, arrows: Str) -> Marks {
  for arrow in arrows.words() {
    marks.draw_arrow(wire_between(town, arrow[3..], arrow[..2]), 1)
  }

  marks
}

fn arrow_of(deduction: Deduction) -> Text {
  :lead(wire, step, _) = deduction else panic("it points no meter")
  "{wire.leader(step).name()}>{wire.leader(-step).name()}"
}

fn arrow_for(index: Size, town: Town, marks: Marks) -> Text? {
  arrow_of((try block_hint(index, town, marks)).deduction)
}

test "a block's hint corrects a wrong arrow in its turn, and doesn't build on it" {
  town = pair_of_blocks()
  marks = with_arrows(Marks.start(town), town, "B1>B2")
  expect arrow_for(0, town, marks) == "B1>A1" and arrow_for(1, town, marks) == "B2>B1"
}

test "a guess is left out whether it's right or wrong, so a block's hint can't be used to try it" {
  town = crossed_wires()
  guess = with_arrows(Marks.start(town), town, each("C2>D2", "D2>C2"))
  for index in 0..6 {
    expect block_hint(index, town, guess) == block_hint(index, town, Marks.start(town))
  }
}

test "a block's hint builds on a dial that was counted past a blank one" {
  var town = pair_of_blocks()
  town.blocks[1].turns = none
  var marks = with_arrows(Marks.start(town), town, "B1>A1 B2>B1")
  expect arrow_for(1, town, marks) is none
  marks.dials[at("B2")] = 7
  expect arrow_for(1, town, marks) == "C1>B1" and block_hint(1, town, marks)?.basis == marks
  marks.dials[at("B2")] = 8
  expect arrow_for(1, town, marks) is none
}

test "a block's hint goes on from a supposition, even if no dial was ever counted out" {
  town = crossed_wires()
  var marks = solve(town)
  if each(true, false) { marks.dials = Marks.start(town).dials }
  expect arrow_for(2, town, marks) is none
  expect arrow_for(2, town, with_arrows(marks, town, "C2>C1")) is not none
}

// Every plain step that points this meter, found by trying each reason with each leader.
fn slow_steps(side: Wire, town: Town, basis: Marks) -> List<Deduction> {
  var found = List<Deduction>()
  if side.gap == 0 { return found }
  for wire in [side, side.reversed()] {
    var reasons = town.wires_into(wire.to).map(other => Conflict.next_dial(other)) + [:own_dials]
    for index, block in town.blocks {
      if block.wires.find(wire) is some(position) { reasons.push(:around(index, position)) }
    }

    for reason in reasons {
      found.extend([:lead(wire, wire.gap, reason), :lead(wire, -wire.gap, reason)])
    }
  }

  found.filter(it => it.is_plain_step(town, basis))
}

fn compare_with_a_slow_search(town: Town, marks: Marks) {
  basis = retraced_marks(town, marks)
  for index, block in town.blocks {
    corners = block.lot.edge()
    sides = List.filled_by(corners.size, i => {
      wire_between(town, corners[i].name(), corners[(i + 1) % corners.size].name())
    })

    steps = sides
        .map(side => slow_steps(side, town, basis).filter(it => not it.is_shown_by(marks)))
        .first_where(it => not it.is_empty())
      else []
    own = steps.filter(it => it is :lead(_, _, :around(loop_index, _)) and loop_index == index)
    if block_hint(index, town, marks) is some(hint) {
      expect (if own.is_empty() { steps } else { own }).has(hint.deduction)
    } else {
      expect steps.is_empty()
    }
  }
}

fn sample_town(seed: Int) -> Town {
  town_named("{["village", "borough", "city", "hard-borough"][seed % 4]}-{seed}")
}

test "a block's hint is the first clockwise that a slow search finds, by its own loop if it can" {
  seed = each(0..24)
  town = sample_town(seed)
  var marks = scribbles(town, seed, mistakes: seed % 3)
  for _ in 0..6 {
    compare_with_a_slow_search(town, marks)
    for _ in 0..3 {
      if next_hint(town, marks) is some(hint) { hint.deduction.write_on(edit marks) }
    }
  }
}

test "a block's hint builds on all the work that Hint does, whatever was marked" {
  seed = each(0..24)
  town = sample_town(seed)
  for it in follow_hints(town, scribbles(town, seed, mistakes: seed % 3)) {
    (basis, retraced) = (it.hint.basis, retraced_marks(town, it.before))
    expect basis.dials.all((junction, position) => retraced.dials.get(junction) == position)
    expect basis.arrows.keys().all(arrow => retraced.shown_step(arrow) == arrow.gap)
  }
}
