// The dialog that gives the rules and the controls.
import icons { Icon }
import widgets/dialog
import ../bench/spiral { Spiral }
import ../keys { KeyList }
import ../rules/grid { Junction, Lot }
import ../rules/phase { Step }
import ../rules/town { Wire }
import ../rules/walk { Leg, Walk }
import ./knot { Knot }

// A walk round a square block from twelve o'clock, of which only the first legs are decided.
fn example(steps: [Step], decided: Int = 4) -> Walk {
  edge = Lot { top_left: Junction { column: 0, row: 0 } }.edge()
  legs = List.filled_by(steps.size, i => {
    wire = Wire { from: edge[i], to: edge[(i + 1) % edge.size], gap: steps[i].abs() }
    Leg { wire, step: if i < decided { steps[i] } else { none } }
  })

  Walk { start: 0, legs }
}

pub view Help(on.close) {
  <dialog.Dialog class="help" aria-label="How to play" on.close={on.close()}>
    <header>
      <h2>"How to play"</h2>
      <button class="icon ghost" aria-label="Close" on.click={on.close()}>
        <Icon name={icons.x}/>
      </button>
    </header>
    <p>
      "Each generator stands at one of twelve positions, like the hand of a clock. "
      "Only the golden one is known. Set all the others, and the town lights up."
    </p>
    <Rules/>
    <h3>"Pencilling"</h3>
    <ul>
      <li>
        <b>"Select a block"</b>
        " to choose its steps and add them up. A loop may close in more than one way."
      </li>
      <li>
        <b>"Select a dial"</b>
        " to set it, or to mark where it may be. With a mouse, you can drag its hand."
      </li>
      <li>
        <b>"Press a meter"</b>
        " to point it at the generator that leads, which is the one that's ahead."
      </li>
      <li><b>"Red"</b>" shows a wire or a block where your marks can't all be right."</li>
    </ul>
    <Supposing/>
    <details><summary>"Keyboard"</summary><KeyList/></details>
  </dialog.Dialog>
}

view Rules() {
  <div class="rules">
    <figure>
      <Spiral walk={example([4], decided: 0)}/>
      <figcaption>
        <b>"A meter gives a gap, "</b>
        "the shorter way round, but not who's ahead. Four from 12 is either 4 or 8. No gap is ever six."
      </figcaption>
    </figure>
    <figure>
      <Spiral walk={example([4, 3, 3, 2])} is_closed={true}/>
      <figcaption>
        <b>"A block counts full turns. "</b>
        "Walk clockwise round it, adding the steps. +4 +3 +3 +2 is +12, so this one shows +1."
      </figcaption>
    </figure>
    <figure>
      <Spiral walk={example([5, -2, -4, 1])} is_closed={true}/>
      <figcaption>
        <b>"Every loop comes home, "</b>
        "even if its block has no number. +5 −2 −4 +1 gets there with 0 turns."
      </figcaption>
    </figure>
  </div>
}

view Supposing() {
  <h3>"Supposing"</h3>
  <figure class="supposing">
    <Knot/>
    <figcaption>
      <p>
        <b>"A hard town needs a supposition. "</b>
        "When nothing more is certain, point one meter (?) and mark what has to follow (1, 2, 3). "
        "If a loop then can't close (×), or a meter disagrees with its two dials, the first meter "
        "points the other way. There's always a meter for which six steps are enough."
      </p>
      <p>
        <b>"Suppose"</b>
        " opens a trial, in which new marks are hollow. "
        <b>"Drop"</b>
        " puts back the marks that you had, and "
        <b>"Keep"</b>
        " leaves them as they are."
      </p>
    </figcaption>
  </figure>
}
