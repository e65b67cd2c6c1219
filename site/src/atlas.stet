// The dialog in which a town is chosen.
import icons { Icon }
import widgets/dialog
import ./game
import ./rules/grid
import ./rules/notebook { most_sheets }
import ./rules/places { HardScale, Place, Scale, Stop, crossed_wires }
import ./travel

pub view Atlas(on.close) {
  fn visit(place: Place) {
    travel.go_to(place)
    on.close()
  }

  live lit_count = Stop.all.count(stop => game.has_lit(:tour(stop)))
  live unfinished = game.unfinished_places()

  <dialog.Dialog class="atlas" aria-label="Choose a town" on.close={on.close()}>
    <header>
      <hgroup><h2>"The tour"</h2><p>"{@lit_count} of {Stop.all.size} towns lit"</p></hgroup>
      <button class="icon ghost" aria-label="Close" on.click={on.close()}>
        <Icon name={icons.x}/>
      </button>
    </header>
    <div class="tiles">
      for stop in Stop.all {
        <Tile
          title={stop.title}
          columns={stop.columns}
          rows={stop.rows}
          is_lit={game.has_lit(:tour(stop))}
          aria-current={if game.place == :tour(stop) { "true" }}
          on.click={visit(:tour(stop))}
        />
      }
    </div>
    <header>
      <hgroup><h2>"Further afield"</h2><p>"A new town every time"</p></hgroup>
      <button on.click={visit(travel.todays_place())}>
        <Icon name={icons.calendar}/>"Today's town"
      </button>
    </header>
    <div class="tiles">
      for scale in Scale.all {
        <Tile
          title={scale.title}
          columns={scale.plan.columns}
          rows={scale.plan.rows}
          on.click={visit(travel.random_place(scale))}
        />
      }
    </div>
    <header>
      <hgroup>
        <h2>"Hard towns"</h2><p>"Suppose one generator leads, and see what breaks."</p>
      </hgroup>
    </header>
    <div class="tiles">
      <Tile
        title={Place.hard_lesson.title()}
        columns={crossed_wires.columns}
        rows={crossed_wires.rows}
        is_lit={game.has_lit(:hard_lesson)}
        aria-current={if game.place == :hard_lesson { "true" }}
        on.click={visit(:hard_lesson)}
      />
      for scale in Scale.all {
        hard = HardScale.of(scale) else continue
        <Tile
          title="Hard {scale.title}"
          columns={scale.plan.columns}
          rows={scale.plan.rows}
          on.click={visit(travel.random_hard_place(hard))}
        />
      }
    </div>
    if not @unfinished.is_empty() {
      <header>
        <hgroup>
          <h2>"Carry on"</h2>
          <p>"The last {most_sheets} towns off the tour are kept."</p>
        </hgroup>
      </header>
      <div class="tiles carry-on">
        for place in @unfinished key place.slug() {
          <button
            class="plain tile"
            aria-current={if game.place == place { "true" }}
            on.click={visit(place)}
          >
            "{place.title()} " <small>{place.subtitle()}</small>
          </button>
        }
      </div>
    }
  </dialog.Dialog>
}

// Its picture has a dot for each generator.
view Tile(title: Str, columns: Int, rows: Int, is_lit: Bool = false, ...button) {
  <button class="plain tile" class.lit={is_lit} aria-label={if is_lit { "{title}, lit" }} ...>
    <svg viewBox="{columns - 7} {rows - 6} 12 10" aria-hidden="true">
      for i, junction in grid.junctions(columns, rows) key i {
        <circle cx={junction.column * 2} cy={junction.row * 2} r="0.6"/>
      }
    </svg>
    {title}
  </button>
}
