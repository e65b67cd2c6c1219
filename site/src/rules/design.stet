// Towns that are laid out by hand, for the lessons that go through them block by block.
import ./difficulty { Difficulty }
import ./fairness { is_fair, one_answer_is_fair }
import ./grid { Junction }
import ./phase { Position }
import ./town { Dials, Town }

// Its blocks are all square. They and the answer go row by row, from the top left.
pub data Design {
  columns: Int,
  rows: Int,
  answer: List<Position>,
  known: Junction,
  unnumbered_blocks: List<Size> = [],
} where columns >= 2 and rows >= 2 and 0 <= known.column < columns and 0 <= known.row < rows

pub fn Design.build(self, difficulty: Difficulty) -> Town {
  claim is_fair(result) and difficulty.is_met_by(result)

  var dials = Dials()
  for i, junction in grid.junctions(@columns, @rows) { dials[junction] = @answer[i] }
  var town = Town.survey(@columns, @rows, grid.square_lots(@columns, @rows), dials, @known)
    else panic("a design can't have a gap of six")
  for index in @unnumbered_blocks { town.blocks[index].turns = none }
  if not town.has_few_zeros() or not difficulty.is_met_by(town) {
    panic("a design has to pass the checks that a planned town does")
  }

  proof one_answer_is_fair(town)
  town
}
