// Generators Out of Step: a puzzle of phase dials, meters and city blocks.
import icons { Icon }
import site
import widgets/dialog
import widgets/toasts
import widgets/tooltips

import ./atlas { Atlas }
import ./bench/workbench { Workbench }
import ./game
import ./guide/caption { Caption }
import ./guide/help { Help }
import ./keys
import ./map/town_map { TownMap }
import ./rules/walk { outcome }
import ./toolbar { Toolbar }
import ./trial_bar { TrialBar }

// The site works from any folder.
const config = site.Config { base: "./" }

// No button or key clears a town's marks unless the player has just said yes.
claim before game.start_over() { dialog.confirm returned true }

view Page() {
  <div class="page dark" on.keydown={keys.press(event)}>
    <Masthead/>
    <main class="desk" class.lit={game.is_lit}>
      <TownHeading/>
      <div class="town"><TownMap key={game.place.slug()}/></div>
      <Toolbar/>
      <TrialBar/>
      <Caption/>
      <Workbench/>
    </main>
    <dialog.ConfirmDialog/>
    <toasts.ToastList/>
    <tooltips.Tooltips/>
  </div>
}

view Masthead() {
  var is_atlas_open = false
  var is_help_open = false

  <header class="masthead">
    <h1>"Generators " <span>"Out of Step"</span></h1>
    <button class="ghost" on.click={@is_atlas_open = true}><Icon name={icons.map}/>"Towns"</button>
    <button class="ghost" on.click={@is_help_open = true}>
      <Icon name={icons.book_open}/>"Rules"
    </button>
  </header>
  if @is_atlas_open { <Atlas on.close={@is_atlas_open = false}/> }
  if @is_help_open { <Help on.close={@is_help_open = false}/> }
}

view TownHeading() {
  live matched = game.town.wires.count(wire => wire.fits(game.marks.dials))
  live wrong_loops =
    game.town.blocks.count(block => outcome(block, game.town, game.marks).is_wrong())

  <div class="heading">
    <hgroup><h2>{game.place.title()}</h2><p>{game.place.subtitle()}</p></hgroup>
    <div class="tally" role="status">
      <p>"{@matched} of {game.town.wires.size} meters matched"</p>
      if @wrong_loops > 0 {
        <p class="wrong">"{@wrong_loops.with_noun("loop is", "loops are")} wrong"</p>
      } else {
        <progress aria-hidden="true" max={game.town.wires.size} value={@matched}></progress>
      }
    </div>
  </div>
}
