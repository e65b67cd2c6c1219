import icons { Icon }
import widgets/dialog
import ./game
import ./hinting

action ask_to_start_over() {
  skip if running

  question = "Clear your marks in this town?"
  if await dialog.confirm(question, accept: "Clear them", decline: "Cancel", is_destructive: true) {
    game.start_over()
  }
}

pub view Toolbar() {
  <div class="toolbar">
    <button
      class="icon"
      aria-label="Undo"
      data-tip="Undo"
      disabled={not game.can_undo}
      on.click={game.step_history(:undo)}
    >
      <Icon name={icons.undo_2}/>
    </button>
    <button
      class="icon"
      aria-label="Redo"
      data-tip="Redo"
      disabled={not game.can_redo}
      on.click={game.step_history(:redo)}
    >
      <Icon name={icons.redo_2}/>
    </button>
    <button disabled={game.is_untouched} on.click={ask_to_start_over()}>"Start over"</button>
    <button class="ask" disabled={game.is_lit} on.click={hinting.ask()}>
      <Icon name={icons.flashlight}/>"Hint"
    </button>
  </div>
}
