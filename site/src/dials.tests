import test_tabs { css, open_tab }
import ./rules/samples { town_named }
import ./steps {
  block, dial, first_answer, has_class, open_in_window, readings, set_dials, start_over, touch,
  wire,
}

with test_tabs

test "a chosen position shows on the map, and choosing it again takes it back" {
  tab = open_tab("/")
  set_dials(tab, "A2=9")
  expect readings(tab) == "12 . . 9 . ."
  expect tab.attribute(css("{dial("A2")} .hand"), "transform") == "rotate(270)"
  expect tab.attribute(css(".bench .hand"), "transform") == "rotate(270)"
  expect tab.is_visible("1 of 7 meters matched")
  tab.click("Position 9")
  expect readings(tab) == "12 . . . . ." and tab.is_visible("0 of 7 meters matched")
}

test "each set neighbor offers two positions, and a wire that's off its meter is marked" {
  tab = open_tab("/")
  set_dials(tab, "B1=1 A2=9 B2=10")
  expect tab.texts(css(".neighbors li")) == ["3 from B1's 1: 10 or 4", "5 from A2's 9: 4 or 2"]
  expect tab.texts(css(".neighbors .broken")) == ["5 from A2's 9: 4 or 2"]
  expect has_class(tab, wire("A2–B2"), "faulty") and tab.count(css(".wire.faulty")) == 1
  expect tab.is_visible("3 of 7 meters matched")
  tab.click("Erase")
  expect tab.count(css(".wire.faulty")) == 0
}

test "the known generator can't be turned" {
  tab = open_tab("/")
  touch(tab, dial("A1"))
  expect tab.is_disabled("Position 3")
}

test "maybes don't set a dial, and come back when its position is erased" {
  tab = open_tab("/")
  touch(tab, dial("B1"))
  tab.click("Maybe")
  for numeral in [11, 2, 1, 2] { tab.click("Position {numeral}") }
  expect tab.texts(css("{dial("B1")} .maybes")) == ["1·11"]
    and tab.is_visible("0 of 7 meters matched")
  tab.click("Maybe")
  tab.click("Position 11")
  expect readings(tab) == "12 11 . . . ."
  tab.click("Erase")
  expect readings(tab) == "12 1·11 . . . ."
  tab.click("Erase")
  expect readings(tab) == "12 . . . . ."
}

test "each maybe is a dot on the map, and up to three are numbers too" {
  tab = open_tab("/")
  touch(tab, dial("B1"))
  tab.click("Maybe")
  for numeral in [12, 3, 6] { tab.click("Position {numeral}") }
  dots = css("{dial("B1")} .maybe")
  expect tab.count(dots) == 3 and readings(tab) == "12 3·6·12 . . . ."
  tab.click("Position 9")
  expect tab.count(dots) == 4 and readings(tab) == "12 . . . . ."
}

test "the lights come on at the last right dial, and not for the mirror image" {
  tab = open_tab("/")
  set_dials(tab, "B1=11 C1=7 A2=3 B2=8 C2=12")
  expect tab.is_visible("7 of 7 meters matched") and tab.count(css(".block.lit")) == 0
  expect not has_class(tab, block("A1–B2"), "closed")
  set_dials(tab, "B1=1 A2=9 B2=4")
  expect has_class(tab, block("A1–B2"), "closed") and tab.count(css(".block.lit")) == 0
  set_dials(tab, "C1=5")
  expect tab.count(css(".block.lit")) == 2 and tab.is_visible("The lights are on in First Light")
}

test "starting over can be undone, and undoing redone" {
  tab = open_tab("/")
  expect tab.is_disabled("Undo") and tab.is_disabled("Start over")
  set_dials(tab, first_answer)
  start_over(tab)
  expect readings(tab) == "12 . . . . ."
  tab.click("Undo")
  tab.click("Undo")
  expect readings(tab) == "12 1 5 9 4 ."
  tab.click("Redo")
  expect readings(tab) == "12 1 5 9 4 12"
}

test "numerals and maybes sit where a clock has them, and answer to a finger" {
  tab = open_in_window("1", 1280, 800, has_touch: true)
  for target in ["Generator B1, not set", "Maybe", "Position 3"] { tab.tap(target) }
  expect tab.attribute(css("{dial("B1")} .maybe"), "cx") == "18"
  (twelve, three) = (tab.bounding_box("Position 12"), tab.bounding_box("Position 3"))
  expect three.x > twelve.x and three.y > twelve.y
}

// In these windows, the middles of the top row fall on a seam that Chromium leaves in a shape whose
// rounded corners meet.
test "a click on the very middle of a dial or a meter reaches it" {
  tab = open_in_window("hard-lesson", 1024, each(690, 700))
  town = town_named("hard-lesson")
  for name in town.wires.map(it => it.name()) {
    touch(tab, wire(name))
    expect has_class(tab, wire(name), "pointed")
  }

  for name in town.junctions().map(it => it.name()) {
    touch(tab, dial(name))
    expect tab.texts(css(".bench h2")) == ["Generator {name}"]
  }
}
