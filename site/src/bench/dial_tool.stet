// One generator's dial, drawn large enough to choose a position on.
import icons { Icon }
import ../game
import ../map/geometry { on_dial, ticks }
import ../rules/grid { Junction }
import ../rules/phase { Position, advance, distance, numeral }
import ../rules/town { Wire }
import ../selection

const face_ticks = ticks(25.0, 28.0)

pub view DialTool(junction: Junction) {
  live is_known = junction == game.town.known
  live is_blank = not game.marks.dials.has(junction) and game.marks.maybes_at(junction).is_empty()

  <hgroup>
    <h2>"Generator {junction.name()}"</h2>
    <p>
      if @is_known {
        "This one is known, and can't be turned."
      } else if selection.is_marking_maybes {
        "Mark each position that it might be at."
      } else {
        "Choose its position."
      }
    </p>
  </hgroup>
  <div
    class="picture clock"
    class.known={@is_known}
    class.supposed={game.work.supposes_dial(junction)}
  >
    <svg viewBox="-50 -50 100 100" aria-hidden="true">
      <circle class="face" r="49"/>
      <path class="ticks" d={face_ticks}/>
      if game.marks.dials.get(junction) is some(position) {
        <path class="hand" d="M-2.4 0 L0 -29 L2.4 0 L0 7 Z" transform="rotate({position * 30})"/>
      }
      <circle class="pin" r="3"/>
    </svg>
    for hour in 1..=12 { <Numeral junction={junction} position={hour % 12}/> }
  </div>
  <div class="details">
    <ul class="neighbors">
      for wire in game.town.wires_into(junction) key wire.name() { <Neighbor wire={wire}/> }
    </ul>
    if not @is_known {
      <div class="actions">
        <button aria-pressed={selection.is_marking_maybes} on.click={selection.toggle_maybes()}>
          <Icon name={icons.pencil}/>"Maybe"
        </button>
        <button disabled={@is_blank} on.click={game.play(:erase_dial(junction))}>
          <Icon name={icons.eraser}/>"Erase"
        </button>
      </div>
    }
  </div>
}

view Numeral(junction: Junction, position: Position) {
  live center = on_dial(F64(position), 39.0)
  live is_set = game.marks.dials.get(junction) == position
  live is_maybe = game.marks.maybes_at(junction).has(position)
  live is_supposed =
    (@is_set and game.work.supposes_dial(junction)) or game.work.supposes_maybe(junction, position)

  <button
    class="plain numeral"
    class.supposed={@is_supposed}
    aria-label="Position {numeral(position)}"
    aria-description={if @is_supposed { "supposed" }}
    aria-pressed={if @is_set { "true" } else if @is_maybe { "mixed" } else { "false" }}
    disabled={junction == game.town.known}
    style.left="{50.0 + @center.x}%"
    style.top="{50.0 + @center.y}%"
    on.click={selection.choose(junction, position)}
  >
    {numeral(position)}
  </button>
}

// The two positions that a neighbor's meter allows, if that neighbor is set.
view Neighbor(wire: Wire) {
  from = game.marks.dials.get(wire.from) else return
  is_broken = game.marks.dials.get(wire.to) is some(to) and distance(from, to) != wire.gap

  <li class.broken={is_broken}>
    <span>"{wire.gap} from {wire.from.name()}'s {numeral(from)}: "</span>
    <strong>
      {numeral(advance(from, -wire.gap))}
      if wire.gap > 0 { " or {numeral(advance(from, wire.gap))}" }
    </strong>
  </li>
}
