// A walk round a block, traced on one dial. It winds outward, so that a full turn can be seen.
import ../map/geometry { on_dial, ticks }
import ../rules/grid { Junction }
import ../rules/walk { Walk }

const inner_radius = 16.0
const outer_radius = 34.0
const spokes = ticks(4.0, 37.0)

// An arc is drawn as this many straight pieces.
const arc_pieces = 24

// Where the walk is on the dial before each leg, and after the last one that's decided. These
// aren't wrapped round at twelve.
fn stops(walk: Walk) -> List<Int> {
  var stops: List<Int> = [walk.start else 0]
  for i, leg in walk.legs { stops.push(stops[i] + (leg.step else break)) }
  stops
}

fn radius_after(legs: F64, walk: Walk) -> F64 {
  inner_radius + (outer_radius - inner_radius) * legs / F64(walk.legs.size)
}

fn arc(walk: Walk, leg: Int, from: Int, step: Int) -> Text {
  points = List.filled_by(arc_pieces + 1, piece => {
    part = F64(piece) / F64(arc_pieces)
    on_dial(F64(from) + F64(step) * part, radius_after(F64(leg) + part, walk)).text()
  })

  "M{points.join("L")}"
}

pub view Spiral(walk: Walk, is_closed: Bool = false, is_wrong: Bool = false) {
  live reached = stops(walk)
  live decided = @reached.size - 1

  <svg
    class="picture spiral"
    class.closed={is_closed}
    class.wrong={is_wrong}
    viewBox="-50 -50 100 100"
    aria-hidden="true"
  >
    <circle class="face" r="49"/>
    <path class="spokes" d={spokes}/>
    <path class="home" d="M0 0 L{on_dial(F64(@reached[0]), 38.0).text()}"/>
    if walk.start is not none {
      for hour in 1..=12 {
        <text class="hour" transform="translate({on_dial(F64(hour), 43.0).text()})">{hour}</text>
      }
    }
    for leg in 0..@decided {
      <path class="leg" d={arc(walk, leg, @reached[leg], @reached[leg + 1] - @reached[leg])}/>
    }
    if walk.legs.get(@decided) is some(next) {
      for sign in [-1, 1] {
        step = sign * next.wire.gap
        <path class="choice" d={arc(walk, @decided, @reached[@decided], step)}/>
        <Bead walk={walk} legs={@decided + 1} stop={@reached[@decided] + step} junction={none}/>
      }
    }
    for legs, stop in @reached key legs {
      <Bead
        walk={walk}
        legs={legs}
        stop={stop}
        junction={walk.legs[legs % walk.legs.size].wire.from}
      />
    }
  </svg>
}

view Bead(walk: Walk, legs: Int, stop: Int, junction: Junction?) {
  live center = on_dial(F64(stop), radius_after(F64(legs), walk))

  <g class="bead" class.open={junction is none} transform="translate({@center.text()})">
    <circle r="4.7"/>
    <text>{junction?.name() else "?"}</text>
  </g>
}
