// The panel beside the map, which shows whatever is selected.
import ../game
import ../selection
import ./dial_tool { DialTool }
import ./finale { Finale }
import ./loop_tool { LoopTool }

pub view Workbench() {
  <section class="bench" aria-label="Workbench" tabindex="-1">
    if game.is_lit {
      <Finale/>
    } else {
      match selection.current {
        :dial(junction) => <DialTool junction={junction}/>
        :block(index) => <LoopTool block={game.town.blocks[index]}/>
      }
    }
  </section>
}
