// Generators Out of Step: a puzzle of phase dials, meters and city blocks.
import widgets/tooltips
import ./bench/workbench { Workbench }
import ./game
import ./map/town_map { TownMap }
import ./toolbar { Toolbar }

view Page() {
  <div class="page dark">
    <header class="masthead">
      <h1>"Generators " <span>"Out of Step"</span></h1>
    </header>
    <main class="desk" class.lit={game.is_lit}>
      <TownHeading/>
      <div class="town"><TownMap/></div>
      <Toolbar/>
      <Workbench/>
    </main>
    <tooltips.Tooltips/>
  </div>
}

view TownHeading() {
  live matched = game.town.wires.count(wire => wire.fits(game.marks.dials))

  <div class="heading">
    <hgroup><h2>{game.place.title()}</h2><p>{game.place.subtitle()}</p></hgroup>
    <div class="tally">
      <p role="status">"{@matched} of {game.town.wires.size} meters matched"</p>
      <progress aria-hidden="true" max={game.town.wires.size} value={@matched}></progress>
    </div>
  </div>
}
