// Generators Out of Step: a puzzle of phase dials, meters and city blocks.
import widgets/tooltips
import ./bench/workbench { Workbench }
import ./game
import ./guide/caption { Caption }
import ./map/town_map { TownMap }
import ./rules/walk { outcome }
import ./toolbar { Toolbar }

view Page() {
  <div class="page dark">
    <header class="masthead">
      <h1>"Generators " <span>"Out of Step"</span></h1>
    </header>
    <main class="desk" class.lit={game.is_lit}>
      <TownHeading/>
      <div class="town"><TownMap/></div>
      <Toolbar/>
      <Caption/>
      <Workbench/>
    </main>
    <tooltips.Tooltips/>
  </div>
}

view TownHeading() {
  live matched = game.town.wires.count(wire => wire.fits(game.marks.dials))
  live wrong_loops =
    game.town.blocks.count(block => outcome(block, game.town, game.marks).is_wrong())

  <div class="heading">
    <hgroup><h2>{game.place.title()}</h2><p>{game.place.subtitle()}</p></hgroup>
    <div class="tally" role="status">
      <p>"{@matched} of {game.town.wires.size} meters matched"</p>
      if @wrong_loops > 0 {
        <p class="wrong">"{@wrong_loops.with_noun("loop is", "loops are")} wrong"</p>
      } else {
        <progress aria-hidden="true" max={game.town.wires.size} value={@matched}></progress>
      }
    </div>
  </div>
}
