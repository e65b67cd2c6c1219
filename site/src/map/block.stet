// A city block on the map, with the number of turns that it shows.
import ../rules/town { Block }
import ../game
import ../rules/walk { outcome }
import ../selection
import ../wording { signed }
import ./geometry { at_junction, pitch }
import ./skyline { Park, Skyline }
import ./target { Target }

// Half the width of a street.
const curb = 12

pub view CityBlock(block: Block, index: Size) {
  live width = block.lot.width * pitch - 2 * curb
  live height = block.lot.height * pitch - 2 * curb
  live corner = block.lot.top_left
  live is_long = block.lot.width * block.lot.height > 1
  live sign_y = if @is_long { block.lot.height * pitch / 2 } else { 35 }

  // The lights spread outward from the known generator.
  live remoteness =
    (@corner.column - game.town.known.column).abs() + (@corner.row - game.town.known.row).abs()
  live seed = block.wires.sum(wire => Int(wire.gap)) * 100 + @corner.row * 10 + @corner.column

  <g
    class="block"
    class.closed={block.fits(game.marks.dials)}
    class.faulty={outcome(block, game.town, game.marks).is_wrong()}
    class.selected={selection.current == :block(index) and not game.is_lit}
    class.lit={game.is_lit}
    data-name={block.lot.name()}
    style.--remoteness={@remoteness}
    transform={at_junction(@corner)}
  >
    <rect class="ground" x={curb} y={curb} width={@width} height={@height} rx="7"/>
    <rect class="glow" x={curb} y={curb} width={@width} height={@height} rx="7" fill="url(#glow)"/>
    <Skyline lot={block.lot} is_low={block.turns is not none and not @is_long} seed={@seed}/>
    <g transform="translate({block.lot.width * pitch / 2} {@sign_y})">
      if block.turns is some(turns) { <TurnSign turns={turns}/> } else if @is_long { <Park/> }
    </g>
    <Target
      label={describe(block)}
      x={curb}
      y={curb}
      width={@width}
      height={@height}
      rx="7"
      is_tab_stop={true}
      on.activate={selection.select(:block(index))}
    />
  </g>
}

fn describe(block: Block) -> Text {
  turns = block.turns else return "Block {block.lot.name()}, with no number"
  "Block {block.lot.name()}, turns {signed(turns)}"
}

// The ring's arrow is always clockwise, since that's the way in which the turns are counted.
view TurnSign(turns: Int) {
  <path class="ring" d="M4.8 -13.2 A14 14 0 1 1 -7 -12.1"/>
  <path class="ring-tip" d="M-1.6 -14.4 L-9 -15.6 L-5.8 -8.8 Z"/>
  <text class="turns" aria-hidden="true">{signed(turns)}</text>
}
