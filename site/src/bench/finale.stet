// What the workbench shows once the town is lit.
import icons { Icon }
import ../game
import ../travel

pub view Finale() {
  <div class="finale" role="status">
    <div class="bulb"><Icon name={icons.lightbulb}/></div>
    <h2>"The lights are on in {game.place.title()}"</h2>
    <p>
      "All {game.town.junctions().size} generators are in step"
      if game.hints_given == 0 {
        ", without a hint."
      } else {
        ". You've had {game.hints_given.with_noun("hint", "hints")} in this town."
      }
    </p>
    <button class="primary" on.click={travel.go_onward()}>
      "Next town"<Icon name={icons.arrow_right}/>
    </button>
  </div>
}
