// The hint on show: what it says of the player's marks, and what becomes of it when they change.
import ./hints { Hint, corrects }
import ./moves { Move }
import ./town { Town }
import ./work { Work }

// `began_as_correction` is whether it corrected a mark when it was given, or when a trial last
// opened under it.
pub type ShownHint { pub readonly hint: Hint, began_as_correction: Bool }

// What changed a player's work in their own tab.
pub type Cause = move(Move) | undo_or_redo

pub fn ShownHint.new(hint: Hint, work: Work) -> ShownHint {
  ShownHint { hint, began_as_correction: corrects(hint.deduction, work.marks) }
}

// The same deduction has been asked for again, though it may now build on more.
pub fn ShownHint.given_again(self, hint: Hint) -> ShownHint { ShownHint { ..self, hint } }

// A supposition is being tried if it's on show while a trial is open.
pub fn ShownHint.is_tried_in(self, work: Work) -> Bool {
  work.is_in_trial() and @hint.is_supposition()
}

// Whether it says that a mark is off. Trying a supposition means marking its opposite, which is no
// mistake.
pub fn ShownHint.is_correcting(self, work: Work) -> Bool {
  corrects(@hint.deduction, work.marks) and (@began_as_correction or not @is_tried_in(work))
}

// Whether it says so now, or may again once its meter is pressed.
pub fn ShownHint.may_correct(self, work: Work) -> Bool {
  @began_as_correction or @is_correcting(work)
}

// What's left on show once the work has changed from `before` to `after`.
pub fn ShownHint.left_by(self, cause: Cause, before: Work, after: Work, town: Town) -> ShownHint? {
  match cause {
    :move(:start_over) => none
    _ if @is_tried_in(before) => if @is_still_of_use(after, town) { self } else { none }
    // These change no mark, and a player may open a trial in order to try out the hint.
    :move(:suppose | :keep) => ShownHint(@hint, after)
    else => none
  }
}

// It needs the marks that it builds on, an unlit town, and either a trial or something new to say.
fn ShownHint.is_still_of_use(self, work: Work, town: Town) -> Bool {
  @hint.has_its_basis_in(work.marks)
    and not town.is_solved_by(work.marks.dials)
    and (work.is_in_trial() or not @hint.deduction.is_shown_by(work.marks))
}
