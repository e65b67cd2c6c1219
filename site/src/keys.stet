// Playing from the keyboard.
import widgets/shortcuts { Command, Listener }
import ./focus
import ./game
import ./hinting
import ./rules/grid { Junction }
import ./selection
import ./steady_map

table Direction | columns: Int | rows: Int {
  left          | -1           | 0
  right         | 1            | 0
  up            | 0            | -1
  down          | 0            | 1
}

type Action =
  | move(Direction)
  | point(Direction)
  | set(hour: Int)
  | erase
  | maybe
  | next_block
  | hint
  | hint_here
  | suppose
  | keep
  | drop
  | undo
  | redo

// The top row of a keyboard has twelve keys.
const hour_keys = ["1", "2", "3", "4", "5", "6", "7", "8", "9", "0", "-", "="]

const single_commands: List<Command<Action>> = [
  Command { id: :next_block, label: "Open the next block beside the dial", keys: "b" },
  Command { id: :maybe, label: "Mark maybes, or stop", keys: "m" },
  Command { id: :erase, label: "Erase the dial", keys: "backspace" },
  Command { id: :hint, label: "Hint", keys: "h" },
  Command { id: :hint_here, label: "Hint here, for the open block", keys: "shift+h" },
  Command { id: :suppose, label: "Suppose: open a trial", keys: "s" },
  Command { id: :keep, label: "Keep the trial's marks", keys: "k" },
  Command { id: :drop, label: "Drop the trial's marks", keys: "d" },
  Command { id: :undo, label: "Undo", keys: "mod+z" },
  Command { id: :redo, label: "Redo", keys: "mod+shift+z" },
]

const commands = all_commands()

var listener = Listener()

fn all_commands() -> List<Command<Action>> {
  var all = single_commands + [Command { id: :erase, label: "Erase the dial", keys: "delete" }]
  for direction in Direction.all {
    all.push(Command { id: :move(direction), label: "Move", keys: direction.name })
    all.push(Command { id: :point(direction), label: "Point", keys: "shift+{direction.name}" })
  }

  for i, keys in hour_keys { all.push(Command { id: :set(i + 1), label: "Set", keys }) }
  all
}

pub fn press(event: KeyEvent) {
  action = @listener.press(event, commands) else return
  if event.repeat and action is not :move(_) | :undo | :redo { return }
  if action is :hint_here and (selection.current is :dial(_) or game.is_lit) { return }

  // A right click or a screen reader gives a dial the focus without selecting it.
  if selection.current is :dial(_) and focus.dial_in(game.town) is some(focused) {
    selection.select(:dial(focused))
  }

  perform(action)
}

fn perform(action: Action) {
  match action {
    :move(direction) => move_cursor(direction)
    :point(direction) => if selection.current is :dial(junction) {
      point_meter(junction, direction)
    }
    :set(hour) => if selection.current is :dial(junction) { selection.choose(junction, hour % 12) }
    :erase => if selection.current is :dial(junction) { game.play(:erase_dial(junction)) }
    :maybe => selection.toggle_maybes()
    :next_block => open_next_block()
    :hint => hinting.ask()
    :hint_here => hinting.ask_about_open_block()
    :suppose => game.play(:suppose)
    :keep => game.play(:keep)
    :drop => game.play(:drop)
    :undo => game.step_history(:undo)
    :redo => game.step_history(:redo)
  }
}

fn neighbor(junction: Junction, direction: Direction) -> Junction {
  junction.moved(direction.columns, direction.rows)
}

fn move_cursor(direction: Direction) {
  next = neighbor(selection.cursor, direction)
  selection.select(:dial(if game.town.has(next) { next } else { selection.cursor }))
  focus.move_to(selection.cursor)
}

fn point_meter(junction: Junction, direction: Direction) {
  wire = game.town.wires_into(neighbor(junction, direction)).first_where(it => it.from == junction)
    else return
  steady_map.press_meter(wire)
}

fn open_next_block() {
  beside = List
    .filled_by(game.town.blocks.size, index => index)
    .filter(index => game.town.blocks[index].touches(selection.cursor))
  current = beside.find_where(index => selection.current == :block(index)) else -1
  selection.select(:block(beside[(current + 1) % beside.size]))
}

pub view KeyList() {
  <dl class="shortcuts">
    <div>
      <dt>"Move between dials"</dt>
      <dd>
        for direction in Direction.all { <shortcuts.KeyCaps keys={direction.name}/> }
      </dd>
    </div>
    <div>
      <dt>"Point the meter on that side"</dt><dd><shortcuts.KeyCaps keys="shift+right"/></dd>
    </div>
    <div>
      <dt>"Set the dial to 1 to 9"</dt>
      <dd><shortcuts.KeyCaps keys="1"/>"…"<shortcuts.KeyCaps keys="9"/></dd>
    </div>
    <div>
      <dt>"Set it to 10, 11 or 12"</dt>
      <dd>
        for keys in hour_keys[9..] { <shortcuts.KeyCaps keys={keys}/> }
      </dd>
    </div>
  </dl>
  <shortcuts.Sheet commands={single_commands}/>
}
