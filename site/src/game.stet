// The game in progress.
import extra/undo { History }
import ./rules/town { Town }
import ./rules/grid { Junction }
import ./rules/marks { Marks }
import ./rules/moves { Move }
import ./rules/phase { Position }
import ./rules/places { Place }

// What's open on the workbench.
pub type Selection = dial(Junction) | block(index: Size)

pub var place = Place.tour(:first_light)
pub var town = @place.town()
pub var marks = Marks.start(@town)
pub var selection = first_selection(@town)
pub var is_marking_maybes = false
var history = History<Marks>.new()

pub live is_lit = @town.is_solved_by(@marks.dials)
pub live is_untouched = @marks == Marks.start(@town)
pub live can_undo = @history.can_undo()
pub live can_redo = @history.can_redo()

// Every town is started from a block that shows a turn, beside its known generator.
fn first_selection(town: Town) -> Selection {
  found = town.blocks.find_where(block => block.touches(town.known) and (block.turns else 0) != 0)
  if found is some(index) { :block(index) } else { :dial(town.known) }
}

pub fn select(selection: Selection) { @selection = selection }

pub fn toggle_maybes() { @is_marking_maybes = not @is_marking_maybes }

pub fn play(move: Move) {
  @history.change(edit @marks, it => move.make(@town, edit it))
}

// Choosing the position that a dial is already at takes it back.
pub fn choose(junction: Junction, position: Position) {
  if @is_marking_maybes {
    play(:toggle_maybe(junction, position))
  } else if @marks.dials.get(junction) == position {
    play(:erase_dial(junction))
  } else {
    play(:set_dial(junction, position))
  }
}

pub fn undo_move() { @history.undo(edit @marks) }

pub fn redo_move() { @history.redo(edit @marks) }
