// The game in progress.
import router
import storage
import ./focus
import ./rules/grid { Junction }
import ./rules/hints { Hint }
import ./rules/moves { Move, meter_click }
import ./rules/notebook { Notebook }
import ./rules/phase { Position }
import ./rules/places { Place }
import ./rules/session { HistoryStep, Session }
import ./rules/town { Town, Wire }
import ./rules/work { Work }

// What's open on the workbench.
pub type Selection = dial(Junction) | block(index: Size)

// A hint as it's worded, which is longer if it says that a mark is off.
pub data Card { hint: Hint, is_correction: Bool }

// Only `:unsent` outlasts a crash of the browser. Until something is saved there, the notebook is
// the one that the first release kept in `:local`.
live first_release = storage.slot("notebook", Notebook {})

live saved = storage.slot(
  "notebook",
  @first_release.value,
  area: :unsent,
  on.outside_change: take_up_other_tabs_work(),
)

var current = Session.open(first_place(), @saved.value)

pub live place = @current.board.place
pub live town = @current.board.town.value
pub live work = @current.board.work
pub live marks = @work.marks
pub live hint = @current.hint()
pub live card = @hint.map(hint => Card { hint, is_correction: @current.is_correcting() })
pub live hints_given = @current.hints_given
pub live is_lit = @town.is_solved_by(@marks.dials)
pub live is_in_trial = @work.is_in_trial()
pub live is_untouched = @work == Work.start(@town)
pub live can_undo = @current.can_undo()
pub live can_redo = @current.can_redo()

pub var selection = first_selection(@town)
pub var cursor = @town.known  // The dial that was selected last, which the arrow keys move from.
pub var is_marking_maybes = false

// The longest card that pressing a meter could bring or take away. The page keeps room for it, or
// the map would move between a meter's two presses.
pub live card_to_fit = match @card {
  some(shown) => Card { ..shown, is_correction: @current.may_correct() }
  none => @closed_by_meter
}

var closed_by_meter: Card? = none

// How often Hint here has had nothing to give, for these marks and this block.
pub var fruitless_asks = 0

task forget_fruitless_asks {
  restart on @place, @marks, @selection

  @fruitless_asks = 0
}

pub fn has_lit(place: Place) -> Bool { @saved.value.lit.has(place.slug()) }

pub fn unfinished_places() -> List<Place> { @saved.value.unfinished() }

fn first_place() -> Place {
  if Place.from_slug(router.query("town") else "") is some(linked) { return linked }
  Place.from_slug(@saved.value.latest_slug() else "") else :tour(:first_light)
}

pub fn open(place: Place) {
  if place == @place { return }
  @current = Session.open(place, @saved.value)
  @selection = first_selection(@town)
  @cursor = @town.known
  @is_marking_maybes = false
  @closed_by_meter = none
}

fn first_selection(town: Town) -> Selection {
  if town.starting_block() is some(index) { :block(index) } else { :dial(town.known) }
}

pub fn select(selection: Selection) {
  @selection = selection
  if selection is :dial(junction) { @cursor = junction }
}

pub fn toggle_maybes() { @is_marking_maybes = not @is_marking_maybes }

pub fn start_over() {
  if @current.play(:start_over) { save() }
}

pub fn play(move: Move) {
  proved require move is not :start_over  // That has to be asked about first.

  if @current.play(move) { save() }
}

pub fn press_meter(wire: Wire) {
  before = @card_to_fit
  play(meter_click(wire, @marks) else return)
  if @hint is none { @closed_by_meter = before }
}

// Choosing the position that a dial is already at takes it back.
pub fn choose(junction: Junction, position: Position) {
  if @is_marking_maybes {
    play(:toggle_maybe(junction, position))
  } else if @marks.dials.get(junction) == position {
    play(:erase_dial(junction))
  } else {
    play(:set_dial(junction, position))
  }
}

pub fn step_history(step: HistoryStep) {
  if @current.step_history(step) { save() }
}

pub fn ask_for_hint() {
  if @current.ask_for_hint() { save() }
  found = @hint else return
  select(match found.deduction {
    :lead(_, _, :around(index, _)) | :lead(_, _, :supposing(_, :block(index))) => :block(index)
    else => :dial(found.deduction.wire().to)
  })

  if @selection is :dial(junction) and focus.dial_in(@town) is not none {
    focus.move_without_scrolling(junction)
  }

  present_hint()
}

pub fn ask_about_open_block() {
  :block(index) = @selection else return
  if @current.ask_about_block(index) {
    save()
    present_hint()
  } else {
    @fruitless_asks += 1
  }
}

fn present_hint() {
  @closed_by_meter = none
  Window.scroll_into_view("hint-in-window")
}

pub fn follow_hint() {
  if @current.follow_hint() { save() }
}

fn save() {
  (slug, latest, is_solved) = (@place.slug(), @current.sheet(), @is_lit)
  @saved.change(notebook => notebook.write(slug, latest, is_solved))
}

fn take_up_other_tabs_work() { @current.catch_up(@saved.value) }
