// What the page does when Hint or Hint here is pressed: it selects, focuses and scrolls, or says
// that there's no hint.
import ./focus
import ./game
import ./guide/hint_card
import ./selection
import ./steady_map

// How often Hint here has had nothing to give, for these marks and this block.
pub var fruitless_asks = 0

task forget_fruitless_asks {
  restart on game.place, game.marks, selection.current

  @fruitless_asks = 0
}

pub fn ask() {
  game.ask_for_hint()
  found = game.hint else return
  selection.select(match found.deduction {
    :lead(_, _, :around(index, _)) | :lead(_, _, :supposing(_, :block(index))) => :block(index)
    else => :dial(found.deduction.wire().to)
  })

  if selection.current is :dial(junction) and focus.dial_in(game.town) is not none {
    focus.move_without_scrolling(junction)
  }

  present()
}

pub fn ask_about_open_block() {
  :block(index) = selection.current else return
  if game.ask_about_block(index) { present() } else { @fruitless_asks += 1 }
}

fn present() {
  steady_map.forget_closed_card()
  hint_card.scroll_into_view()
}
