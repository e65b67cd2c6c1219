// The focus and the selection are moved about at random, in every way that a player has.
import random
import test_tabs { BrowserTab, css, open_tab }
import ./steps { block, button_of, dial, readings, touch, wire }

with test_tabs

const names: List<Text> = ["A1", "B1", "C1", "A2", "B2", "C2"]

const keys: List<Text> = [
  "left", "right", "up", "down", "shift+left", "shift+up", "b", "tab", "shift+tab", "ctrl+z",
]

type Action = key | hint_key | hint_button | click_dial | focus_dial | click_block | click_meter

fn focused_dial(tab: BrowserTab) -> Size? {
  names.find_where(name => tab.is_focused(button_of(dial(name))))
}

fn open_dial(tab: BrowserTab) -> Size? {
  heading = tab.texts(css(".bench h2"))
  names.find_where(name => heading == ["Generator {name}"])
}

fn act(action: Action, tab: BrowserTab, edit rng: random.Rng) {
  name = names[rng.below(names.size)]
  match action {
    :key => tab.press(keys[rng.below(keys.size)])
    :hint_key => {
      before = focused_dial(tab)
      tab.press("h")
      expect focused_dial(tab) == if before is none { none } else { open_dial(tab) else before }
    }
    :hint_button => {
      tab.click("Hint")
      expect tab.is_focused("Hint")
    }
    :click_dial => touch(tab, dial(name))
    :focus_dial => tab.focus(button_of(dial(name)))
    :click_block => touch(tab, block("B1–C2"))
    :click_meter => touch(tab, wire("B1–C1"))
  }
}

// The key changes the focused dial or none. None if it's the known one, or if a block is open.
fn check_a_key(tab: BrowserTab, key: Str) {
  focused = focused_dial(tab) else return
  var expected: List<Text> = readings(tab).words().list().map(it => "{it}")
  if focused != 0 and open_dial(tab) is not none {
    expected[focused] = if key == "backspace" or key == expected[focused] { "." } else { key }
  }

  tab.press(key)
  expect readings(tab) == expected.join(" ") and focused_dial(tab) == focused
}

test "while a dial has the focus, no number or Backspace changes another" {
  set_time_limit(120s)
  var rng = random.new(each(0..4))
  tab = open_tab("/")

  // With this arrow, many hints select a dial. These numbers never light the town.
  touch(tab, wire("A1–B1"))
  for _ in 0..60 {
    act(Action.all[rng.below(Action.all.size)], tab, edit rng)
    if rng.below(2) == 0 { check_a_key(tab, ["1", "2", "3", "backspace"][rng.below(4)]) }
  }
}
