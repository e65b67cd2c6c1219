// What the player has selected, and what choosing a position does to a dial.
import ./game
import ./rules/grid { Junction }
import ./rules/phase { Position }
import ./rules/town { Town }

// What's open on the workbench.
pub type Selection = dial(Junction) | block(index: Size)

pub var current = first_in(game.town)
pub var cursor = game.town.known  // The dial that was selected last, which arrow keys move from.
pub var is_marking_maybes = false

pub fn reset() {
  @current = first_in(game.town)
  @cursor = game.town.known
  @is_marking_maybes = false
}

fn first_in(town: Town) -> Selection {
  if town.starting_block() is some(index) { :block(index) } else { :dial(town.known) }
}

pub fn select(part: Selection) {
  @current = part
  if part is :dial(junction) { @cursor = junction }
}

pub fn toggle_maybes() { @is_marking_maybes = not @is_marking_maybes }

// Choosing the position that a dial is already at takes it back.
pub fn choose(junction: Junction, position: Position) {
  if @is_marking_maybes {
    game.play(:toggle_maybe(junction, position))
  } else if game.marks.dials.get(junction) == position {
    game.play(:erase_dial(junction))
  } else {
    game.play(:set_dial(junction, position))
  }
}
