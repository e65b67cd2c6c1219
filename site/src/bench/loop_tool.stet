// One block's loop, laid out as a sum whose signs the player chooses.
import icons { Icon }
import ../game
import ../hinting
import ../rules/phase { Step, full_turn, numeral }
import ../rules/town { Block }
import ../rules/walk { Landing, Leg, Outcome, Walk, outcome }
import ../wording { signed, wanted_total }
import ./spiral { Spiral }

const no_hint = "There's no hint for this block right now."

pub view LoopTool(block: Block) {
  live walk = Walk.around(block, game.town, game.marks)
  live ending = outcome(block, game.town, game.marks)
  live landings = @walk.landings()
  live blank = @landings.filter(landing => not game.marks.dials.has(landing.junction))

  <div class="title" data-room-for={no_hint}>
    <hgroup><h2>"Block {block.lot.name()}"</h2><p>{goal(block)}</p></hgroup>
    <button on.click={hinting.ask_about_open_block()}>
      <Icon name={icons.flashlight}/>"Hint here"
    </button>
    <p class="no-hint" role="status">
      // The key draws it afresh, so that a screen reader answers each press.
      if hinting.fruitless_asks > 0 {
        <span key={hinting.fruitless_asks}>{no_hint}</span>
      }
    </p>
  </div>
  <Spiral walk={@walk} is_closed={@ending == :closed} is_wrong={@ending.is_wrong()}/>
  <div class="details">
    <ol class="legs" aria-label="Clockwise round the block">
      for i, leg in @walk.legs key i { <LegRow leg={leg} landing={@landings.get(i)}/> }
    </ol>
    <p
      class="verdict"
      class.closed={@ending == :closed}
      class.wrong={@ending.is_wrong()}
      role="status"
    >
      {verdict(@ending, @walk, block)}
    </p>
    if @ending == :closed and not @blank.is_empty() {
      <button class="primary" on.click={game.play(:set_dials(@blank))}>
        "Set {@blank.size.with_noun("dial", "dials")}"
      </button>
    } else {
      // This holds the button's place, so that the rows don't move as the loop closes.
      <button disabled={true}>"Set the dials"</button>
    }
  </div>
}

view LegRow(leg: Leg, landing: Landing?) {
  <li>
    <span>"{leg.wire.from.name()} → {leg.wire.to.name()}"</span>
    <span class="steps">
      if leg.wire.gap == 0 {
        "0"
      } else {
        <StepButton leg={leg} step={-leg.wire.gap}/>
        <StepButton leg={leg} step={leg.wire.gap}/>
      }
    </span>
    <span class="landing">
      if landing is some(it) { "to {numeral(it.position)}" }
    </span>
  </li>
}

view StepButton(leg: Leg, step: Step) {
  live is_chosen = leg.step == step
  live is_supposed = @is_chosen and game.work.supposes_arrow(leg.wire)
  live is_fixed_by_dials = leg.wire.fits(game.marks.dials) and not game.marks.is_faulty(leg.wire)

  <button
    aria-label="{leg.wire.from.name()} to {leg.wire.to.name()}: {signed(step)}"
    aria-description={if @is_supposed { "supposed" }}
    aria-pressed={@is_chosen}
    class.supposed={@is_supposed}
    disabled={@is_fixed_by_dials}
    on.click={game.play(
      if @is_chosen { :erase_arrow(leg.wire) } else { :draw_arrow(leg.wire, step) }
    )}
  >
    {signed(step)}
  </button>
}

fn goal(block: Block) -> Text {
  turns = block.turns else return "No number, so any multiple of 12 will do."
  count = turns.abs().with_noun("turn", "turns")
  winding = if turns > 0 {
    "{count} forward"
  } else if turns < 0 {
    "{count} back"
  } else {
    "No turns"
  }

  "{winding}, so its steps total {signed(turns * full_turn)}."
}

fn verdict(ending: Outcome, walk: Walk, block: Block) -> Text {
  total = signed(walk.total())
  undecided = walk.legs.count(leg => leg.step is none)
  match ending {
    :unfinished if undecided == walk.legs.size => "Is each next dial behind (−) or ahead (+)?"
    :unfinished => "{total} so far, with {undecided.with_noun("step", "steps")} to choose."
    :wrong_total => "That totals {total}, not {wanted_total(block)}."
    :misses_dial(landing) =>
      "That puts {landing.junction.name()} at {numeral(landing.position)}, but its dial disagrees."
    :closed => "That totals {total}. The loop closes."
  }
}
