// A hint's supposition, traced over the map. The hint's own words say the same to a screen reader.
import ../game
import ../rules/deduction { DeadEnd, Deduction }
import ../rules/town { Wire }
import ./geometry { at_junction, at_middle, heading, pitch }

pub view Trail(deduction: Deduction) {
  :lead(supposed, settled, :supposing(steps, dead_end)) = deduction else return

  <g class="trail" aria-hidden="true">
    <Breakdown dead_end={dead_end}/>
    <Pointer wire={supposed} step={-settled} label="?"/>
    for i, it in steps key i {
      match it {
        :lead(wire, step, _) => <Pointer wire={wire} step={step} label="{i + 1}"/>
        :count(wire, _) => <g
          class="step"
          data-at={wire.to.name()}
          transform="{at_junction(wire.to)} translate(21 -21)"
        >
          <circle r="10"/>
          <text>{i + 1}</text>
        </g>
      }
    }
  </g>
}

// A tag beside a meter, which points at the generator that would lead.
pub view Pointer(wire: Wire, step: Int, label: Str) {
  live offset = if wire.from.row == wire.to.row { "0 -20" } else { "21 0" }

  <g
    class="step"
    data-at="{wire.leader(step).name()} leads {wire.leader(-step).name()}"
    transform="{at_middle(wire)} translate({@offset})"
  >
    <path d="M5.5 -8.4 A10 10 0 1 0 5.5 8.4 L18 0 Z" transform="rotate({heading(wire, step)})"/>
    <text>{label}</text>
  </g>
}

view Breakdown(dead_end: DeadEnd) {
  match dead_end {
    :block(index) => {
      lot = game.town.blocks[index].lot
      <g class="breakdown" data-at={lot.name()} transform={at_junction(lot.top_left)}>
        <rect
          x="15"
          y="15"
          width={lot.width * pitch - 30}
          height={lot.height * pitch - 30}
          rx="16"
        />
        <Cross x={lot.width * pitch - 28} y={62}/>
      </g>
    }
    :meter(wire) => <g class="breakdown" data-at={wire.name()} transform={at_middle(wire)}>
      <rect x="-19" y="-19" width="38" height="38" rx="19"/>
      <Cross x={-18} y={18}/>
    </g>
  }
}

pub view Cross(x: Int, y: Int) {
  <g class="cross" transform="translate({x} {y})">
    <circle r="10"/>
    <path d="M-4 -4 L4 4 M4 -4 L-4 4"/>
  </g>
}
