// A wire on the map, with its meter. The meter points to the generator that leads, once that's
// known.
import ../rules/town { Wire }
import ../game
import ../steady_map
import ./geometry { at_middle, heading }
import ./target { Target }

const plain_case = "M-8 -9 H8 Q11 -9 11 -6 V6 Q11 9 8 9 H-8 Q-11 9 -11 6 V-6 Q-11 -9 -8 -9 Z"
const pointed_case = "M-13 -9 H7 L17 0 L7 9 H-13 L-9.5 0 Z"

pub view Meter(wire: Wire) {
  live step = game.marks.shown_step(wire) else 0
  live is_hinted = game.hint?.deduction.wire() is some(hinted) and hinted.coincides_with(wire)

  <g
    class="wire"
    class.pointed={@step != 0}
    class.supposed={game.work.supposes_arrow(wire)}
    class.live={wire.fits(game.marks.dials)}
    class.faulty={game.marks.is_faulty(wire)}
    class.hinted={@is_hinted}
    class.humming={game.is_lit}
    data-name={wire.name()}
    transform={at_middle(wire)}
  >
    if @is_hinted { <circle class="spotlight" r="19"/> }
    <g class="turned" transform="rotate({heading(wire, @step)})">
      <path class="cable" d="M-28 0 H28"/>
      <path class="case" d={if @step == 0 { plain_case } else { pointed_case }}/>
    </g>
    <text class="gap" aria-hidden="true">{wire.gap}</text>
    <Target
      label={describe(wire, @step)}
      x="-21"
      y="-21"
      width="42"
      height="42"
      rx="20.5"
      is_tab_stop={false}
      on.activate={steady_map.press_meter(wire)}
    />
  </g>
}

fn describe(wire: Wire, step: Int) -> Text {
  reading = "Meter {wire.name()} reads {wire.gap}"
  lead = if step == 0 { "" } else { ", {wire.leader(step).name()} leads" }
  doubt = if game.work.supposes_arrow(wire) { ", supposed" } else { "" }
  fault = if game.marks.is_faulty(wire) { ", but the dials disagree" } else { "" }
  "{reading}{lead}{doubt}{fault}"
}
