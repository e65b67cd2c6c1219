// A generator's dial on the map.
import ../game
import ../rules/grid { Junction }
import ../rules/phase { Position, numeral }
import ../selection
import ./geometry { at_junction, on_dial, ticks }
import ./grip { Grip }

const face_ticks = ticks(17.5, 20.5)

pub view Dial(junction: Junction) {
  var aim: Position? = none
  live position = if @aim is none { game.marks.dials.get(junction) } else { @aim }
  live is_selected = selection.current == :dial(junction)

  <g
    class="dial"
    class.set={@position is not none}
    class.known={junction == game.town.known}
    class.supposed={game.work.supposes_dial(junction)}
    class.running={game.is_lit}
    data-name={junction.name()}
    transform={at_junction(junction)}
  >
    if @is_selected and not game.is_lit { <circle class="halo" r="26"/> }
    <circle class="face" r="22.5"/>
    <path class="ticks" d={face_ticks}/>
    if @position is some(position) {
      <Hand position={position}/>
    } else {
      <Maybes junction={junction}/>
    }
    <Grip junction={junction} aim={edit @aim}/>
  </g>
}

view Hand(position: Position) {
  <g class="rotor">
    <path class="hand" d="M-4.6 -10 L0 -21.5 L4.6 -10 Z" transform="rotate({position * 30})"/>
  </g>
  <circle class="hub" r="11.5"/>
  <text class="reading" aria-hidden="true">{numeral(position)}</text>
}

// Each maybe is a dot on the rim. Up to three also fit in the middle as numbers.
view Maybes(junction: Junction) {
  live positions = game.marks.maybes_at(junction)

  for position in @positions {
    dot = on_dial(F64(position), 18.0)
    is_supposed = game.work.supposes_maybe(junction, position)
    <circle class="maybe" class.supposed={is_supposed} cx={dot.x} cy={dot.y} r="2.6"/>
  }
  if 1 <= @positions.size <= 3 {
    <text class="maybes" font-size={if @positions.size < 3 { 11 } else { 8 }}>
      for i, position in @positions key position {
        if i > 0 { "·" }
        <tspan class.supposed={game.work.supposes_maybe(junction, position)}>
          {numeral(position)}
        </tspan>
      }
    </text>
  } else {
    <circle class="pin" r="1.8"/>
  }
}
