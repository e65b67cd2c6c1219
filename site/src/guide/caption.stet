// The strip under the map. It has the hint if one is open, and otherwise a little advice.
import ../game
import ../rules/places { Place }
import ../rules/town { Town }
import ../steady_map { RoomForHint }
import ./hint_card { HintCard }

table lesson(place: Place, is_under_way: Bool) -> Str? {
  :tour(:first_light)    | false => "Set every dial to light the town. A meter shows how far apart two dials are, but not which is ahead. The +1 says that the steps clockwise round that block make one full turn, so choose signs that total +12."
  :tour(:first_light)    | true  => "A meter's arrow points to the dial that's ahead. Once the first block is done, select the one marked 0. Its steps have to cancel out, and you already know one of them."
  :tour(:candlewick)     | _     => "Round a block marked −1, the steps make one full turn backward, and total −12. Two blocks walk the wire between them in opposite directions, so a + in one is a − in the other."
  :tour(:little_dimming) | _     => "A block with no number is still a loop. Its steps have to come back to the dial that they left, so they total 0, +12 or −12."
  :tour(:long_acre)      | _     => "A long block has six wires, and often closes in several ways. Settle some of its wires from the blocks beside it first."
  :hard_lesson           | _     => "This town needs a supposition. Start beside the golden generator. When nothing more is certain, press Suppose, point one of C2's meters, and mark what has to follow. If a loop can't close, press Drop, and point that meter the other way. If nothing breaks, Drop and try the opposite."
  _                      | _     => none
}

fn advice(place: Place, town: Town) -> Text {
  opening = if town.starting_block() is none {
    "Copy the golden generator across its meter of 0, then start at a block that shows a turn."
  } else {
    "Start beside the golden generator."
  }

  if place.needs_supposing() {
    return "{opening} This town needs a supposition: when nothing more is certain, press Suppose, point a meter, and see what breaks. There's one answer."
  }

  "{opening} If a loop closes in more than one way, mark only what's certain, and try another, even a numbered one that's far off. There's one answer, and it needs no guess."
}

// Its parts lie over one another, and only one is seen. The others keep their room, for the reason
// that steady_map.stet gives.
pub view Caption() {
  <div class="caption" tabindex="-1" aria-live="polite">
    if hint_card.on_show is some(card) { <HintCard card={card}/> }
    if not game.is_lit {
      <p class="advice" class.unseen={game.hint is not none}>
        {lesson(game.place, game.marks.dials.size > 3) else advice(game.place, game.town)}
      </p>
    }
    <RoomForHint/>
  </div>
}
