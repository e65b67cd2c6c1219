// A generator's dial on the map.
import ../game
import ../rules/grid { Junction }
import ../rules/phase { Position, numeral }
import ./geometry { at_junction, on_dial, ticks }
import ./target { Target }

const face_ticks = ticks(17.5, 20.5)

pub view Dial(junction: Junction) {
  live position = game.marks.dials.get(junction)
  live is_selected = game.selection == :dial(junction)

  <g
    class="dial"
    class.set={@position is not none}
    class.known={junction == game.town.known}
    class.running={game.is_lit}
    data-name={junction.name()}
    transform={at_junction(junction)}
  >
    if @is_selected and not game.is_lit { <circle class="halo" r="26"/> }
    <circle class="face" r="22.5"/>
    <path class="ticks" d={face_ticks}/>
    if @position is some(position) {
      <Hand position={position}/>
    } else {
      <Maybes positions={game.marks.maybes_at(junction)}/>
    }
    <Target
      label={describe(junction)}
      x="-27"
      y="-27"
      width="54"
      height="54"
      rx="27"
      id="dial-{junction.column}-{junction.row}"
      tabindex={if junction == game.cursor { 0 } else { -1 }}
      on.activate={game.select(:dial(junction))}
    />
  </g>
}

fn describe(junction: Junction) -> Text {
  position = game.marks.dials.get(junction) else return "Generator {junction.name()}, not set"
  state = if junction == game.town.known { "known to be at" } else { "set to" }
  "Generator {junction.name()}, {state} {numeral(position)}"
}

view Hand(position: Position) {
  <g class="rotor">
    <path class="hand" d="M-4.6 -10 L0 -21.5 L4.6 -10 Z" transform="rotate({position * 30})"/>
  </g>
  <circle class="hub" r="11.5"/>
  <text class="reading" aria-hidden="true">{numeral(position)}</text>
}

// Each maybe is a dot on the rim. Up to three also fit in the middle as numbers.
view Maybes(positions: [Position]) {
  for position in positions {
    dot = on_dial(F64(position), 18.0)
    <circle class="maybe" cx={dot.x} cy={dot.y} r="2.6"/>
  }
  if 1 <= positions.size <= 3 {
    <text class="maybes" font-size={if positions.size < 3 { 11 } else { 8 }}>
      {positions.map(position => "{numeral(position)}").join("·")}
    </text>
  } else {
    <circle class="pin" r="1.8"/>
  }
}
