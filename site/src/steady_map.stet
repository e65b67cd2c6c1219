// Keeps the map still while a meter is pressed, since a meter may take two presses at one spot.
//
// The map has whatever height the strip under it leaves, and a press can close the hint in that
// strip, or change its words. So the strip also lays out an unseen card, which is the longest that
// a press could bring or take away.
import ./game
import ./guide/hint_card { Card, HintCard }
import ./rules/moves { meter_click }
import ./rules/town { Wire }

// The card that a meter's press has closed. Its room is kept until the next hint or town.
var closed_card: Card? = none

live longest_card = match game.hint {
  some(hint) => Card { hint, is_correction: game.may_correct }
  none => @closed_card
}

pub fn press_meter(wire: Wire) {
  before = @longest_card
  game.play(meter_click(wire, game.marks) else return)
  if game.hint is none { @closed_card = before }
}

pub fn forget_closed_card() { @closed_card = none }

// A lit town's meters do nothing, so it needs no room. The room is back if Undo puts the lights
// out.
pub view RoomForHint() {
  if not game.is_lit and @longest_card is some(card) and hint_card.on_show != card {
    <HintCard card={card} is_seen={false}/>
  }
}
