// How numbers and steps are written, wherever they appear.
import ./rules/phase { full_turn }
import ./rules/town { Block }

pub fn signed(number: Int) -> Text {
  if number > 0 { "+{number}" } else if number < 0 { "−{-number}" } else { "0" }
}

pub fn wanted_total(block: Block) -> Text {
  if block.turns is some(turns) { signed(turns * full_turn) } else { "a multiple of 12" }
}
