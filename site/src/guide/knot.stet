// The Rules' picture of a supposition, which goes round one generator and comes back wrong.
import ../map/geometry { at_junction }
import ../map/trail { Cross, Pointer }
import ../rules/grid { Junction, junctions }
import ../rules/town { Wire }

// The wire from the middle generator to one of its neighbors.
fn spoke(right: Int, down: Int) -> Wire {
  middle = Junction { column: 1, row: 1 }
  Wire { from: middle, to: middle.moved(right, down), gap: 1 }
}

pub view Knot() {
  <svg
    viewBox="-15 -15 230 230"
    role="img"
    aria-label="A supposed arrow forces three more round one generator, and the last block can't close."
  >
    <path class="streets" d="M0 0 H200 V200 H0 Z M100 0 V200 M0 100 H200"/>
    for i, junction in junctions(3, 3) key i { <circle r="13" transform={at_junction(junction)}/> }
    <Pointer wire={spoke(-1, 0)} step={1} label="?"/>
    <Pointer wire={spoke(0, -1)} step={1} label="1"/>
    <Pointer wire={spoke(1, 0)} step={-1} label="2"/>
    <Pointer wire={spoke(0, 1)} step={1} label="3"/>
    <rect x="15" y="115" width="70" height="70" rx="16"/>
    <Cross x={50} y={150}/>
  </svg>
}
