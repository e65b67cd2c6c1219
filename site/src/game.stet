// The game in progress. Each change to it is passed to the session, and then saved.
import router
import ./rules/moves { Move }
import ./rules/places { Place }
import ./rules/session { HistoryStep, Session }
import ./rules/work { Work }
import ./saving { saved_notebook }

live saved = saved_notebook(on.outside_change: take_up_other_tabs_work())
var current = Session.open(first_place(), @saved.notebook)

pub live place = @current.board.place
pub live town = @current.board.town.value
pub live work = @current.board.work
pub live marks = @work.marks
pub live hint = @current.hint()
pub live is_correcting = @current.is_correcting()
pub live may_correct = @current.may_correct()
pub live hints_given = @current.hints_given
pub live is_lit = @town.is_solved_by(@marks.dials)
pub live is_in_trial = @work.is_in_trial()
pub live is_untouched = @work == Work.start(@town)
pub live can_undo = @current.can_undo()
pub live can_redo = @current.can_redo()

pub fn has_lit(place: Place) -> Bool { @saved.notebook.lit.has(place.slug()) }

pub fn unfinished_places() -> List<Place> { @saved.notebook.unfinished() }

fn first_place() -> Place {
  if Place.from_slug(router.query("town") else "") is some(linked) { return linked }
  Place.from_slug(@saved.notebook.latest_slug() else "") else :tour(:first_light)
}

pub fn open(place: Place) { @current = Session.open(place, @saved.notebook) }

pub fn start_over() {
  if @current.play(:start_over) { save() }
}

pub fn play(move: Move) {
  proved require move is not :start_over  // That has to be asked about first.

  if @current.play(move) { save() }
}

pub fn step_history(step: HistoryStep) {
  if @current.step_history(step) { save() }
}

pub fn ask_for_hint() {
  if @current.ask_for_hint() { save() }
}

// Returns false if there's no hint for that block.
pub fn ask_about_block(index: Size) -> Bool {
  is_given = @current.ask_about_block(index)
  if is_given { save() }
  is_given
}

pub fn follow_hint() {
  if @current.follow_hint() { save() }
}

fn save() { @saved.write(@place, @current.sheet(), @is_lit) }

fn take_up_other_tabs_work() { @current.catch_up(@saved.notebook) }
