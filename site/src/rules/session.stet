// One tab's game. The page can change it only through these methods, so the claims on its types
// hold whatever the player does, and whatever another tab has saved.
import extra/undo { History }
import ./block_hints { block_hint }
import ./fairness { is_fair }
import ./hints { Hint, corrects, next_hint }
import ./marks { Marks }
import ./moves { Move, pencil_in }
import ./notebook { Notebook, Sheet }
import ./places { Place }
import ./shown_hint { Cause, ShownHint }
import ./town { Town }
import ./work { Work }

// Work goes into the history together with its town, so what Undo brings back meets these claims.
pub type Board {
  pub readonly place: Place,
  pub readonly town: Frozen<Town>,
  pub readonly work: Work,
}
  claim is_fair(@town.value)
  claim @work.is_proper_for(@town.value)
  // A lit town can't be edited, so it must have nothing left to correct.
  claim if @town.is_solved_by(@work.marks.dials) {
    every wire in @town.wires { not @work.marks.is_faulty(wire) }
  }

pub type Session {
  pub readonly board: Board,
  pub readonly hints_given: Size,
  shown: ShownHint? = none,
  history: History<Board> = History<Board>.new(),
}
  claim if @shown is some(shown) {
    shown.hint.is_sound_for(@board.town.value, @board.work.marks)
  }
  // Only a supposition that's being tried may say what's on the map already.
  claim if @shown is some(shown) and shown.hint.deduction.is_shown_by(@board.work.marks) {
    @board.work.is_in_trial() and shown.hint.is_supposition()
  }
  claim @history.max_steps > 0  // So a move can always be undone.

// Whether a player's action has left anything to save.
pub type NeedsSaving = Bool

pub type HistoryStep = undo | redo

pub fn Session.open(place: Place, notebook: Notebook) -> Session {
  claim result.board.place == place and result.board.town.value == place.town()
  claim result.sheet() == notebook.sheet_for(place.slug(), result.board.town.value)
  claim not result.can_undo() and not result.can_redo()

  town = place.town()
  sheet = notebook.sheet_for(place.slug(), town)
  board = Board { place, town: Frozen.of(town), work: sheet.work() }
  Session { board, hints_given: sheet.hints_given }
}

pub fn Session.sheet(self) -> Sheet { Sheet(@board.work, @hints_given) }

pub fn Session.can_undo(self) -> Bool { @history.can_undo() }

pub fn Session.can_redo(self) -> Bool { @history.can_redo() }

pub fn Session.hint(self) -> Hint? { @shown?.hint }

// Whether the hint on show says that a mark is off.
pub fn Session.is_correcting(self) -> Bool {
  claim if result {
    @hint() is some(hint) and corrects(hint.deduction, @board.work.marks)
  }

  claim if @hint() is some(hint) and not @is_trying_hint() {
    result == corrects(hint.deduction, @board.work.marks)
  }

  @shown is some(shown) and shown.is_correcting(@board.work)
}

// Whether it says so now, or may again once its meter is pressed.
pub fn Session.may_correct(self) -> Bool {
  @shown is some(shown) and shown.may_correct(@board.work)
}

// Whether a supposition is on show while a trial is open.
spec fn Session.is_trying_hint(self) -> Bool {
  @board.work.is_in_trial() and @hint() is some(hint) and hint.is_supposition()
}

// The hint that's left once the board has changed. Only a supposition that was being tried stays,
// for as long as it has its marks, an unlit town, and either a trial or something new to say.
spec fn hint_after(before: Session, board: Board) -> Hint? {
  hint = try before.hint()
  stays = before.is_trying_hint()
    and hint.basis.are_shown_by(board.work.marks)
    and not board.town.is_solved_by(board.work.marks.dials)
    and (board.work.is_in_trial() or not hint.deduction.is_shown_by(board.work.marks))
  if stays { hint } else { none }
}

pub fn Session.play(edit self, move: Move) -> NeedsSaving {
  claim @board.work == work_after(move, old @board)
  claim result == (@board.work != old @board.work)
  claim identical(@board, Board { ..old @board, work: @board.work })
  claim @hint() == match move {
    _ if not result => old @hint()
    :start_over => none
    :suppose | :keep if not old @is_trying_hint() => old @hint()
    else => hint_after(old self, @board)
  }

  // Not even starting over or Drop resets the count of hints.
  claim @hints_given == old @hints_given

  work = work_after(move, @board)
  if work == @board.work { return false }
  @history.record(@board)
  @change_to(Board { ..@board, work }, :move(move))
  true
}

fn work_after(move: Move, board: Board) -> Work {
  var work = board.work
  move.make(board.town.value, edit work)
  work
}

pub fn Session.step_history(edit self, step: HistoryStep) -> NeedsSaving {
  claim result == if step == :undo { old @can_undo() } else { old @can_redo() }
  claim @hint() == if result { hint_after(old self, @board) } else { old @hint() }
  claim @hints_given == old @hints_given

  var board = @board
  has_stepped = match step {
    :undo => @history.undo(edit board)
    :redo => @history.redo(edit board)
  }

  if has_stepped { @change_to(board, :undo_or_redo) }
  has_stepped
}

fn Session.change_to(edit self, take board: Board, cause: Cause) {
  require board.town == @board.town  // The history has no other town's boards.

  // Any hint may outlast these two moves, so they have to leave its marks alone.
  proved require if cause is :move(:suppose | :keep) {
    identical(board.work.marks, @board.work.marks)
  }

  claim identical(self, Session { ..old self, board, shown: @shown })

  // A hint that stays is just as it was, unless Suppose or Keep has begun it afresh.
  claim cause is :move(:suppose | :keep) or @shown is none or identical(@shown, old @shown)

  @shown = @shown?.left_by(cause, @board.work, board.work, board.town.value)
  @board = board
}

// The hint goes even if there's nothing left to mark, as there may not be in a trial.
pub fn Session.follow_hint(edit self) -> NeedsSaving {
  claim @hint() is none and @hints_given == old @hints_given
  claim if old @hint() is some(hint) {
    @board.work == work_after(pencil_in(hint.deduction), old @board)
  }

  hint = @shown.take()?.hint else return false
  @play(pencil_in(hint.deduction))
}

pub fn Session.ask_for_hint(edit self) -> NeedsSaving {
  claim identical(@board, old @board)
  claim if next_hint(@board.town.value, @board.work.marks) is some(next) {
    result and @hint() == next
  }

  claim @hints_given == count_after(old self, @hint())

  @show(next_hint(@board.town.value, @board.work.marks) else return false)
  true
}

pub fn Session.ask_about_block(edit self, index: Size) -> NeedsSaving {
  claim identical(@board, old @board)
  claim if block_hint(index, @board.town.value, @board.work.marks) is some(found) {
    result and @hint() == found
  } else {
    not result and identical(self, old self)
  }

  claim @hints_given == count_after(old self, @hint())

  @show(block_hint(index, @board.town.value, @board.work.marks) else return false)
  true
}

// Asking again for the hint that's on show doesn't count.
spec fn count_after(before: Session, shown: Hint?) -> Int {
  min(before.hints_given + Int(shown?.deduction != before.hint()?.deduction), 1 << 56)
}

fn Session.show(edit self, hint: Hint) {
  proved require hint.is_good_for(@board.town.value, @board.work.marks)

  if @shown is some(shown) and shown.hint.deduction == hint.deduction {
    @shown = shown.given_again(hint)
  } else {
    @shown = ShownHint(hint, @board.work)

    // A saved count may be as high as a count can go.
    @hints_given = Size.of(@hints_given + 1) else @hints_given
  }
}

// Takes up what another tab has saved. If this town's sheet has made way for newer ones, the game
// goes on as it was, and the next move saves it again.
pub fn Session.catch_up(edit self, notebook: Notebook) {
  spec slug = old @board.place.slug()
  claim if notebook.sheets.has(slug) { @sheet() == notebook.sheet_for(slug, @board.town.value) }
  claim identical(@board, Board { ..old @board, work: @board.work })

  // A tab loses its marks, its hint or its Undo only to another's moves in its town.
  claim identical(self, Session { ..old self, hints_given: @hints_given })
    or (notebook.sheets.has(slug) and @board.work != old @board.work)

  // Otherwise Undo would erase what the other tab did.
  claim if @board.work != old @board.work { not @can_undo() and not @can_redo() }

  if not notebook.sheets.has(@board.place.slug()) { return }
  sheet = notebook.sheet_for(@board.place.slug(), @board.town.value)
  @hints_given = sheet.hints_given
  if sheet.work() != @board.work {
    self = Session { board: Board { ..@board, work: sheet.work() }, hints_given: @hints_given }
  }
}

pub proof fn a_move_is_undone_and_redone(before: Session, move: Move) {
  claim if played_undone_and_redone(before, move) is some((played, undone, redone)) {
    identical(undone, before.board) and identical(redone, played)
  }
}

fn played_undone_and_redone(take session: Session, move: Move) -> (Board, Board, Board)? {
  if not session.play(move) { return none }
  played = session.board
  _ = session.step_history(:undo)
  undone = session.board
  _ = session.step_history(:redo)
  (played, undone, session.board)
}

// Whatever moves and hints come during a trial, Drop brings back the marks that it opened with.
pub proof fn drop_brings_back_the_marks(before: Session, actions: [TrialAction]) {
  require not before.board.work.is_in_trial()
  claim if dropped_after(before, actions) is some(marks) { marks == before.board.work.marks }
}

type TrialAction = move(Move) | hint | hint_here(index: Size) | follow_hint

// There's no result if the trial ends, or can't be opened.
fn dropped_after(take session: Session, actions: [TrialAction]) -> Marks? {
  require not session.board.work.is_in_trial()
  claim if result is some(marks) { marks == old session.board.work.marks }

  if not session.play(:suppose) { return none }
  for action in actions {
    invariant session.board.work.before_trial == some(old session.board.work.marks)

    _ = match action {
      :move(move) => session.play(move)
      :hint => session.ask_for_hint()
      :hint_here(index) => session.ask_about_block(index)
      :follow_hint => session.follow_hint()
    }

    if not session.board.work.is_in_trial() { return none }
  }

  _ = session.play(:drop)
  session.board.work.marks
}
