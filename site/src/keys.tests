import test_tabs { BrowserTab, css, open_tab }
import ./rules/samples { town_named }
import ./steps {
  block, button_of, dial, first_answer, hint_text, meter_label, press_all, readings, set_dials,
  touch,
}

with test_tabs

test "a town is solved from the keyboard, whose cursor stops at the edges" {
  tab = open_tab("/")
  press_all(tab, "right 1 right right up 5 down = left 4 left")
  expect tab.is_focused("Generator A2, not set")
  tab.press("9")
  expect tab.is_visible("The lights are on in First Light")
  press_all(tab, "3 backspace")
  expect readings(tab) == "12 1 5 9 4 12"
}

test "keys mark maybes, erase and undo, and leave the known generator alone" {
  tab = open_tab("/")
  press_all(tab, "left 3 backspace right m 0 - m down 7")
  expect readings(tab) == "12 10·11 . . 7 ."
  tab.press("backspace")
  expect readings(tab) == "12 10·11 . . . ."
  tab.press("ctrl+z")
  expect readings(tab) == "12 10·11 . . 7 ."
}

test "keys point a meter, and go round the blocks beside a dial" {
  tab = open_tab("/")
  press_all(tab, "right shift+left shift+up b b")
  expect tab.is_visible("Meter A1–B1 reads 1, A1 leads")
  expect tab.texts(css(".bench h2")) == ["Block B1–C2"]
  press_all(tab, "5 b")
  expect tab.texts(css(".bench h2")) == ["Block A1–B2"] and readings(tab) == "12 . . . . ."
}

test "Backspace erases nothing while a block is open" {
  tab = open_tab("/")
  press_all(tab, "right 1 b backspace")
  expect tab.texts(css(".bench h2")) == ["Block A1–B2"] and readings(tab) == "12 1 . . . ."
}

test "Shift and an arrow key point no meter while a block is open" {
  tab = open_tab("/?town=12")
  touch(tab, dial("A1"))
  touch(tab, block("E4–F5"))
  tab.press("shift+right")
  expect tab.count(css(".wire.pointed")) == 0 and tab.is_disabled("Undo")
  tab.press("right")
  expect tab.texts(css(".bench h2")) == ["Generator B1"]
  tab.press("shift+left")
  expect meter_label(tab, "A1–B1").ends_with("A1 leads")
}

test "a number that's held down sets its dial once" {
  tab = open_tab("/")
  tab.press("right")
  tab.key_down("4")
  tab.key_repeat("4")
  expect readings(tab) == "12 4 . . . ."
}

const point_a1_b1_then_go_to_c2 = "right shift+left shift+left down right"

test "the focus goes with a hint to the dial that it selects" {
  tab = open_tab("/")
  press_all(tab, "{point_a1_b1_then_go_to_c2} h")
  expect hint_text(tab) == "B1 is at 1. It's 1 step ahead of A1's 12."
  expect tab.is_focused("Generator B1, not set")
  tab.press("1")
  expect readings(tab) == "12 1 . . . ."
}

test "the Hint button keeps the focus, whether it's clicked or H is pressed on it" {
  tab = open_tab("/")
  press_all(tab, point_a1_b1_then_go_to_c2)
  if each(true, false) { tab.click("Hint") } else { tab.press_in("Hint", "h") }
  expect tab.texts(css(".bench h2")) == ["Generator B1"] and tab.is_focused("Hint")
}

test "a number sets a dial that got the focus without a click, and not the one that was selected" {
  tab = open_tab("/")
  tab.press("right")
  target = "Generator C2, not set"
  if each(true, false) { tab.right_click(target) } else { tab.focus(target) }
  tab.press("7")
  expect readings(tab) == "12 . . . . 7" and tab.texts(css(".bench h2")) == ["Generator C2"]
}

test "Shift+H gives a hint for the open block, and does nothing while a dial is selected" {
  tab = open_tab("/")
  press_all(tab, "right shift+h")
  expect hint_text(tab) == "" and tab.texts(css(".bench h2")) == ["Generator B1"]
  expect tab.stored(:unsent, "notebook") is none
  press_all(tab, "b shift+h")
  expect hint_text(tab).starts_with("B1 leads A1.") and tab.is_focused("Generator B1, not set")
  press_all(tab, "b shift+h")
  expect hint_text(tab).starts_with("B2 leads B1.")
    and tab.texts(css(".bench h2")) == ["Block B1–C2"]
}

test "Shift+H doesn't select a dial that got the focus without a click" {
  tab = open_tab("/")
  tab.press("right")
  tab.focus("Generator C2, not set")
  tab.press("shift+h")
  expect tab.texts(css(".bench h2")) == ["Generator B1"]
}

test "Shift+H does nothing in a lit town" {
  tab = open_tab("/")
  set_dials(tab, first_answer)
  press_all(tab, "b shift+h")
  expect tab.is_visible("All 6 generators are in step, without a hint.") and hint_text(tab) == ""
}

test "the rules list Shift+H" {
  tab = open_tab("/")
  tab.click("Rules")
  tab.click("Keyboard")
  expect tab.texts(css("dl > div")).has("Hint here, for the open block Shift H")
}

// The dials and meters of the map, by name, with what a screen reader says of each.
fn labels(tab: BrowserTab) -> List<(Text, Text)> {
  town = town_named("1")
  town.junctions().map(it => (it.name(), tab.name_of(button_of(dial(it.name())))))
    + town.wires.map(it => (it.name(), meter_label(tab, it.name())))
}

type Opening = dial | block_by_click | block_by_key | block_by_hint

// The keys come from the page's own list, so one that's added later is tried too.
test "no key marks anything but the dial that shows as selected, and its meters" {
  set_time_limit(120s)
  opening = Opening.all[each(0..4)]
  tab = open_tab("/")
  set_dials(tab, "B2=2")
  for command in commands {
    if command.id is :undo | :redo | :drop { continue }
    touch(tab, dial("B2"))
    match opening {
      :dial => {}
      :block_by_click => touch(tab, block("A1–B2"))
      :block_by_key => tab.press("b")
      :block_by_hint => tab.press("h")
    }

    expect tab.count(css(".halo")) == Int(opening == :dial)
    before = labels(tab)
    tab.press(command.keys)
    changed = labels(tab).filter(it => not before.has(it)).map(it => it.0)
    expect changed.all(name => opening == :dial and name.contains("B2"))
  }
}
