import test_tabs { BrowserTab, css, open_tab }
import ./steps {
  block, dial, first_answer, has_class, hint_text, is_at_the_stall, light, open_in_window, readings,
  set_dials, touch, wire,
}

with test_tabs

const nothing = "There's no hint for this block right now."

fn ask_about(tab: BrowserTab, name: Str) {
  touch(tab, block(name))
  tab.click("Hint here")
}

// It has to be in a status, for a screen reader to hear it.
fn says_nothing(tab: BrowserTab) -> Bool { tab.texts(css(".bench [role=status]")).has(nothing) }

fn is_open(tab: BrowserTab, name: Str) -> Bool {
  tab.texts(css(".bench h2")) == ["Block {name}"] and has_class(tab, block(name), "selected")
}

test "a long block gets its own hint, which fits a phone, and Hint then says what it always did" {
  tab = open_tab("/?town=12")
  tab.resize(360, 700)
  ask_about(tab, "C1–E2")
  expect hint_text(tab)
    == "E1 leads E2. If E2 led, the steps from C1 round block C1–E2 would be ±1, ±1, +5, ±2, ±3, ±4. Those can't total −12."
  expect has_class(tab, wire("E1–E2"), "hinted") and tab.is_disabled("Undo")
  expect not tab.overflows_horizontally(css("html"))
    and not tab.overflows_horizontally(css(".bench"))
  tab.click("Hint")
  expect hint_text(tab).starts_with("F3 leads E3.") and tab.count(css(".hinted")) == 1
}

test "Hint here goes clockwise round a block, counts no dial, and then has nothing to give" {
  tab = open_tab("/")
  touch(tab, block("A1–B2"))
  var hints = List<Text>()
  for _ in 0..4 {
    tab.click("Hint here")
    hints.push(hint_text(tab))
    expect not says_nothing(tab)
    tab.click("Pencil it in")
  }

  expect hints.map(it => "{it[..11]}")
    == ["B1 leads A1", "B2 leads B1", "A2 leads B2", "A1 leads A2"]
  expect hints[1]
    == "B2 leads B1. If B1 led, the steps from A1 round block A1–B2 would be +1, −3, ±5, ±3. Those can't total +12."
  expect readings(tab) == "12 . . . . ."
  tab.click("Hint here")
  expect says_nothing(tab) and hint_text(tab) == ""
  tab.click("Set 3 dials")
  expect not says_nothing(tab)
}

test "the block stays open when the reason is the block across the meter" {
  tab = open_tab("/")
  ask_about(tab, "B1–C2")
  expect hint_text(tab)
    == "B2 leads B1. If B1 led, the steps from A1 round block A1–B2 would be ±1, −3, ±5, ±3. Those can't total +12."
  expect is_open(tab, "B1–C2") and tab.is_focused("Hint here")
}

test "the reason is the block's own loop, though the one across the meter would do" {
  tab = open_tab("/?town=hard-lesson")
  ask_about(tab, "A2–B3")
  expect hint_text(tab)
    == "B2 leads A2. If A2 led, the steps from A2 round block A2–B3 would be −1, ±2, ±5, ±4. Those can't total +12."
}

test "Hint here never supposes, and leaves Hint's supposition on show" {
  set_time_limit(120s)
  tab = open_tab("/?town=hard-lesson")
  while not is_at_the_stall(tab) {
    tab.press("h")
    tab.press_in("Pencil it in", "enter")
  }

  for name in "A1–B2 B1–C2 C1–D2 A2–B3 B2–C3 C2–D3".words() {
    ask_about(tab, name)
    expect says_nothing(tab) and hint_text(tab) == ""
  }

  tab.click("Hint")
  supposition = hint_text(tab)
  expect supposition.starts_with("C2 leads C1. Suppose C1 led.")
  expect is_open(tab, "C1–D2") and not says_nothing(tab)
  tab.click("Hint here")
  expect says_nothing(tab) and hint_text(tab) == supposition and tab.count(css(".trail")) == 1
}

test "either button counts as a hint, unless it gives the one on show" {
  tab = open_tab("/")
  ask_about(tab, "A1–B2")
  first = hint_text(tab)
  for button in ["Hint here", "Hint"] {
    tab.click(button)
    expect hint_text(tab) == first
  }

  ask_about(tab, "B1–C2")
  tab.click("Hint")
  expect hint_text(tab) == first
  set_dials(tab, first_answer)
  expect tab.is_visible("All 6 generators are in step. You've had 3 hints in this town.")
}

test "the same meter counts again for a different reason, and the count is saved at once" {
  set_time_limit(120s)
  tab = open_tab("/?town=hard-lesson")
  for _ in 0..2 {
    ask_about(tab, "A1–B2")
    tab.click("Pencil it in")
  }

  for name in ["A1–B2", "A2–B3"] {
    ask_about(tab, name)
    expect hint_text(tab).starts_with("B2 leads A2") and hint_text(tab).contains("block {name}")
  }

  tab.reload()
  light(tab, "hard-lesson")
  expect tab.is_visible("All 12 generators are in step. You've had 4 hints in this town.")
}

test "with nothing to give, nothing is counted or saved" {
  set_time_limit(120s)
  tab = open_tab("/?town=hard-lesson")
  ask_about(tab, "C1–D2")
  expect says_nothing(tab) and tab.stored(:unsent, "notebook") is none
  light(tab, "hard-lesson")
  expect tab.is_visible("All 12 generators are in step, without a hint.")
}

test "in a trial, Hint here builds on a supposed dial, and Drop takes its arrow away" {
  tab = open_tab("/")
  set_dials(tab, "B1=11")
  tab.click("Suppose")
  set_dials(tab, "B1=1")
  expect has_class(tab, dial("B1"), "supposed")
    and tab.is_visible("Generator B1, set to 1, supposed")
  ask_about(tab, "A1–B2")
  expect hint_text(tab).starts_with("B2 leads B1.")
  tab.click("Pencil it in")
  expect has_class(tab, wire("B1–B2"), "supposed")
    and tab.is_visible("Meter B1–B2 reads 3, B2 leads, supposed")
  tab.click("Drop")
  expect readings(tab) == "12 11 . . . ." and tab.is_visible("Meter B1–B2 reads 3")
}

test "Hint here corrects a mistake, like any hint" {
  tab = open_tab("/")
  set_dials(tab, "B1=11")
  ask_about(tab, "A1–B2")
  expect hint_text(tab).starts_with("One of your marks is off. B1 leads A1. If A1 led")
  tab.click("Correct it")
  expect tab.is_visible("Meter A1–B1 reads 1, B1 leads, but the dials disagree")
}

type Change = move | undo | other_tab | other_block | dial

test "the message outlasts what changes no mark or selection, and once gone doesn't come back" {
  set_time_limit(120s)
  (tab, other) = (open_tab("/"), open_tab("/"))
  set_dials(tab, "B1=1 B2=4 A2=9")
  ask_about(tab, "A1–B2")
  touch(tab, block("A1–B2"))
  other.click("Hint")
  for button in ["Suppose", "Keep", "Undo", "Undo"] { tab.click(button) }
  expect says_nothing(tab)
  change = Change.all[each(0..5)]
  match change {
    :move => touch(tab, wire("B1–C1"))
    :undo => tab.click("Undo")
    :other_tab => touch(other, wire("B1–C1"))
    :other_block => touch(tab, block("B1–C2"))
    :dial => touch(tab, dial("B1"))
  }

  expect not says_nothing(tab)
  match change {
    :move => tab.click("Undo")
    :undo => tab.click("Redo")
    :other_tab => other.click("Undo")
    :other_block | :dial => touch(tab, block("A1–B2"))
  }

  expect readings(tab) == "12 1 . 9 4 ." and is_open(tab, "A1–B2") and not says_nothing(tab)
}

// Both towns start with A2 at 5, and both blocks are their town's third, so only the town changes.
test "the message doesn't follow the player back to another town" {
  tab = open_tab("/?town=village-137")
  for button in ["Towns", "Crossed Wires"] { tab.click(button) }
  ask_about(tab, "C1–D2")
  expect says_nothing(tab)
  tab.back()
  expect is_open(tab, "A2–B3") and not says_nothing(tab)
  tab.click("Hint here")
  expect hint_text(tab).starts_with("A2 leads B2.")
}

test "on a touch phone, the button covers no words, and the message moves no row" {
  tab = open_in_window("12", 360, 700, has_touch: true)
  touch(tab, block("A1–B2"))
  expect not tab.bounding_box("Hint here").overlaps(tab.bounding_box(css(".bench hgroup p")))
  drop_to_rows = tab.bounding_box(css(".legs")).y - tab.bounding_box(css(".bench")).y
  tab.click("Hint here")
  expect says_nothing(tab) and not tab.overflows_horizontally(css("html"))
  expect tab.bounding_box(css(".legs")).y - tab.bounding_box(css(".bench")).y == drop_to_rows
}
