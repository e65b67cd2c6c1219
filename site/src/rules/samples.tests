// Towns and marks for the other tests to share. The small ones were worked out by hand.
import random
import ./grid { Junction, Lot }
import ./hints { Hint, next_hint }
import ./marks { Marks }
import ./moves { pencil_in }
import ./places { Place }
import ./supposition_search { solve_by_supposing }
import ./town { Dials, Town, Wire }
import ./work { Work }

pub fn at(name: Str) -> Junction {
  Junction { column: Int(name[0]) - 65, row: Int(name[1]) - 49 }
}

// Reads rows of clock numbers, such as "12 4 / 11 7".
pub fn dials_of(picture: Str) -> Dials {
  var dials = Dials()
  for row, line in picture.split('/').list() {
    for column, word in line.words().list() {
      if word.to_int() is some(numeral) { dials[Junction { column, row }] = numeral % 12 }
    }
  }

  dials
}

// A town of square blocks, whose known generator is A1.
pub fn town_of(columns: Int, rows: Int, picture: Str) -> Town? {
  lots = List.filled_by((columns - 1) * (rows - 1), i => {
    Lot { top_left: Junction { column: i % (columns - 1), row: i / (columns - 1) } }
  })

  Town.survey(columns, rows, lots, dials_of(picture), at("A1"))
}

pub const pair_answer = "12 4 5 / 10 7 3"

//   12 ─4─  4 ─1─ 5
//    2  +1  3  0  2
//   10 ─3─  7 ─4─ 3
pub fn pair_of_blocks() -> Town {
  town_of(3, 2, pair_answer) else panic("it has no gap of six")
}

pub const crossed_answer = "12 11 6 9 / 5 6 8 1 / 1 8 10 2"

// As far as plain steps go in that town.
pub const crossed_stall = "12 11 6 ? / 5 6 ? ? / 1 8 ? ?"

// Its known generator is A2, and block B2–C3 has no number.
pub fn crossed_wires() -> Town {
  var town = town_of(4, 3, crossed_answer) else panic("it has no gap of six")
  town.blocks[4].turns = none
  Town { ..town, known: at("A2"), known_position: 5 }
}

pub fn wire_between(town: Town, from: Str, to: Str) -> Wire {
  town.wires_into(at(to)).first_where(wire => wire.from == at(from))
    else panic("there's no such wire")
}

pub fn town_named(slug: Str) -> Town {
  Place.from_slug(slug)?.town() else panic("that slug names no town")
}

// Some of the right dials and arrows, chosen by the seed, and then a few that are made up.
pub fn scribbles(town: Town, seed: Int, mistakes: Int = 0) -> Marks {
  (answer, junctions) =
    (solve_by_supposing(town).dials, town.junctions().filter(it => it != town.known))
  var rng = random.new(seed), marks = Marks.start(town)
  for junction in rng.sample(junctions, rng.below(junctions.size)) {
    marks.dials[junction] = answer[junction]
  }

  for wire in rng.sample(town.wires, rng.below(town.wires.size)) {
    marks.draw_arrow(wire, wire.step_in(answer))
  }

  for junction in rng.sample(junctions, mistakes) { marks.dials[junction] = rng.below(12) }
  for wire in rng.sample(town.wires, mistakes) { marks.draw_arrow(wire, -wire.step_in(answer)) }
  marks
}

// A hint, with the marks that it was given for and the marks that it left.
pub data Followed { hint: Hint, before: Marks, after: Marks }

// Follows hints until there's none left, and expects them to light the town. `by_moves` pencils
// each in as the page does. Otherwise lighting the town clears no arrow, so hints go on to those.
pub fn follow_hints(town: Town, marks: Marks, by_moves: Bool = false) -> List<Followed> {
  var work = Work { marks }, followed = List<Followed>()
  while next_hint(town, work.marks) is some(hint) {
    before = copy work.marks
    if by_moves {
      pencil_in(hint.deduction).make(town, edit work)
    } else {
      hint.deduction.write_on(edit work.marks)
    }

    followed.push(Followed { hint, before, after: work.marks })
  }

  expect town.is_solved_by(work.marks.dials)
  followed
}
