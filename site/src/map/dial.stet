// A generator's dial on the map.
import ../rules/grid { Junction }
import ../rules/phase { numeral }
import ../game
import ./geometry { at_junction, ticks }

const face_ticks = ticks(17.5, 20.5)

pub view Dial(junction: Junction) {
  live position = game.marks.dials.get(junction)

  <g
    class="dial"
    class.set={@position is not none}
    class.known={junction == game.town.known}
    data-name={junction.name()}
    transform={at_junction(junction)}
  >
    <circle class="face" r="22.5"/>
    <path class="ticks" d={face_ticks}/>
    if @position is some(position) {
      <g class="rotor">
        <path class="hand" d="M-4.6 -10 L0 -21.5 L4.6 -10 Z" transform="rotate({position * 30})"/>
      </g>
      <circle class="hub" r="11.5"/>
      <text class="reading">{numeral(position)}</text>
    } else {
      <circle class="pin" r="1.8"/>
    }
  </g>
}
