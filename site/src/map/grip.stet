// The part of a dial that takes the pointer. A click selects the dial, and a drag aims its hand.
import ../focus { dial_id }
import ../game
import ../rules/grid { Junction }
import ../rules/phase { Position, numeral }
import ../selection
import ./geometry { Point }
import ./target { Target }

// A click may wobble by this many pixels without becoming a drag.
const wobble = 10.0

// Letting go this near the center, as a share of the grip's width, sets nothing.
const hub_share = 0.2

// `aim` is where the hand would be set if it were let go now.
pub view Grip(junction: Junction, edit aim: Position?) {
  var pressed_at: Point? = none
  var is_dragging = false

  // A finger is left to scroll the page, since the dials cover so much of a phone's screen.
  fn press(event: PointerEvent) {
    can_turn = junction != game.town.known and not game.is_lit
    if can_turn and event.button == 0 and not event.touch { @pressed_at = from_center(event) }
  }

  fn drag(event: PointerEvent) {
    start = @pressed_at else return
    here = from_center(event)
    if (here - start).length() > wobble { @is_dragging = true }
    @aim = if @is_dragging and here.length() > event.width * hub_share {
      here.nearest_position()
    } else {
      none
    }
  }

  fn release() {
    if @aim is some(position) {
      game.play(
        if selection.is_marking_maybes {
          :toggle_maybe(junction, position)
        } else {
          :set_dial(junction, position)
        }
      )
    }

    let_go()
  }

  fn let_go() {
    @pressed_at = none
    @is_dragging = false
    @aim = none
  }

  <Target
    label={describe(junction)}
    x="-27"
    y="-27"
    width="54"
    height="54"
    rx="26.5"
    id={dial_id(junction)}
    is_tab_stop={junction == selection.cursor}
    on.activate={selection.select(:dial(junction))}
    on.pointerdown={press(event)}
    on.pointermove={drag(event)}
    on.pointerup={release()}
    on.pointercancel={let_go()}
    on.blur={let_go()}
    on.keydown.escape={let_go()}
  />
}

fn from_center(event: PointerEvent) -> Point {
  Point { x: event.x - event.width / 2.0, y: event.y - event.height / 2.0 }
}

fn describe(junction: Junction) -> Text {
  position = game.marks.dials.get(junction) else return describe_blank(junction)
  state = if junction == game.town.known { "known to be at" } else { "set to" }
  doubt = if game.work.supposes_dial(junction) { ", supposed" } else { "" }
  "Generator {junction.name()}, {state} {numeral(position)}{doubt}"
}

fn describe_blank(junction: Junction) -> Text {
  maybes = game.marks.maybes_at(junction)
    .filter(position => game.work.supposes_maybe(junction, position))
    .map(position => ", supposed maybe {numeral(position)}")
  "Generator {junction.name()}, not set{maybes.join("")}"
}
