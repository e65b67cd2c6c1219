// A hint's words, and the button that marks its conclusion.
import ../game
import ../rules/hints { Hint }
import ./explanation { conclusion, reason, sequel }

// A hint as it's worded, which is longer if it says that a mark is off.
pub data Card { hint: Hint, is_correction: Bool }

pub live on_show = game.hint.map(hint => Card { hint, is_correction: game.is_correcting })

pub fn scroll_into_view() { Window.scroll_into_view("hint-in-window") }

// A card that isn't seen only takes up its room.
pub view HintCard(card: Card, is_seen: Bool = true) {
  Card { hint, is_correction } = card

  <div class="hint" class.unseen={not is_seen}>
    if is_seen { <span id="hint-in-window"></span> }
    <p>
      if is_correction { <span class="correction">"One of your marks is off. "</span> }
      <strong>{conclusion(hint.deduction)}</strong>
      " {reason(hint, game.town)}"
    </p>
    if sequel(hint, game.town) is some(told) {
      // A supposition may run past the foot of the window, and elsewhere Up and Down move between
      // dials. With the focus here they're left to the browser, which scrolls the page.
      <div
        class="sequel"
        role="group"
        aria-label="What would follow"
        tabindex="0"
        on.keydown.up={event.stop_propagation()}
        on.keydown.down={event.stop_propagation()}
      >
        <ol>
          for i, step in told.steps key i { <li>{step}</li> }
        </ol>
        <p class="conflict">{told.conflict}</p>
      </div>
    }
    <button on.click={game.follow_hint()}>
      if is_correction { "Correct it" } else { "Pencil it in" }
    </button>
  </div>
}
