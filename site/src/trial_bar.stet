// The buttons that open and end a trial.
import ./game

pub view TrialBar() {
  fn drop() {
    game.play(:drop)
    Window.focus("suppose-or-keep")
  }

  // Suppose and Keep are one element, so that it keeps the focus as a trial opens or ends.
  <div class="trial" class.open={game.is_in_trial} role="group" aria-label="Trial" tabindex="-1">
    <p role="status">
      if game.is_in_trial { "A trial is open." } else if not game.is_lit { "Try an idea safely." }
    </p>
    <button
      id="suppose-or-keep"
      disabled={game.is_lit}
      on.click={game.play(if game.is_in_trial { :keep } else { :suppose })}
    >
      if game.is_in_trial { "Keep" } else { "Suppose" }
    </button>
    if game.is_in_trial { <button on.click={drop()}>"Drop"</button> }
  </div>
}
