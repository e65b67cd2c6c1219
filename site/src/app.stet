// Generators Out of Step: a puzzle of phase dials, meters and city blocks.
import ./map/town_map { TownMap }

view Page() {
  <div class="page dark">
    <header class="masthead">
      <h1>"Generators " <span>"Out of Step"</span></h1>
    </header>
    <main class="table">
      <div class="town"><TownMap/></div>
    </main>
  </div>
}
