// The whole town, as one drawing.
import ../rules/grid { column_name }
import ../game
import ./block { CityBlock }
import ./dial { Dial }
import ./geometry { pitch }
import ./meter { Meter }
import ./trail { Trail }

// Room for the outer dials and, at the top and the left, for the letters and numbers.
const near_margin = 44
const far_margin = 32

// In pixels to a unit. Without a limit, a small town looks crude on a large screen.
const largest_scale = 3

pub view TownMap() {
  live width = (game.town.columns - 1) * pitch + near_margin + far_margin
  live height = (game.town.rows - 1) * pitch + near_margin + far_margin

  <svg
    class="map"
    viewBox="{-near_margin} {-near_margin} {@width} {@height}"
    style.max-width="{@width * largest_scale}px"
    role="group"
    aria-label="Town map"
  >
    <defs>
      <radialGradient id="glow" cy="0.75" r="0.8">
        <stop offset="0" stop-color="#ffb347" stop-opacity="0.85"/>
        <stop offset="0.55" stop-color="#d4645a" stop-opacity="0.4"/>
        <stop offset="1" stop-color="#7b4a9e" stop-opacity="0.2"/>
      </radialGradient>
    </defs>
    <g class="legend" aria-hidden="true">
      for column in 0..game.town.columns {
        <text x={column * pitch} y="-36">{column_name(column)}</text>
      }
      for row in 0..game.town.rows { <text x="-36" y={row * pitch}>{row + 1}</text> }
    </g>
    for index, block in game.town.blocks key index { <CityBlock block={block} index={index}/> }
    for index, wire in game.town.wires key index { <Meter wire={wire}/> }
    for index, junction in game.town.junctions() key index { <Dial junction={junction}/> }
    if game.hint is some(hint) { <Trail deduction={hint.deduction}/> }
  </svg>
}
