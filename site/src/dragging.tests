import test_tabs { BrowserTab, css, open_tab }
import ./steps { button_of, dial, readings, touch }

with test_tabs

// Moves the pointer to a point that's measured from a dial's center, in that dial's radii.
fn point(tab: BrowserTab, name: Str, right: F64, down: F64) {
  grip = button_of(dial(name))
  radius = tab.bounding_box(grip).width / 2.0
  tab.point_at(grip, radius * (1.0 + right), radius * (1.0 + down))
}

fn pull(tab: BrowserTab, name: Str, right: F64, down: F64) {
  point(tab, name, 0.0, 0.0)
  tab.pointer_down()
  point(tab, name, right, down)
}

fn drag_to_three(tab: BrowserTab, name: Str) {
  pull(tab, name, 0.8, 0.0)
  tab.pointer_up()
}

test "a hand follows a drag, and is set in one step when it's let go" {
  tab = open_tab("/")
  pull(tab, "B1", -0.8, 0.0)
  expect readings(tab) == "12 9 . . . ." and tab.is_disabled("Undo")
  point(tab, "B1", 0.7, -1.2)
  tab.pointer_up()
  point(tab, "B1", 0.0, 0.8)
  expect readings(tab) == "12 1 . . . ." and tab.is_visible("1 of 7 meters matched")
  tab.click("Undo")
  expect readings(tab) == "12 . . . . ."
}

test "a drag is called off by Escape, or by going back to the center" {
  tab = open_tab("/")
  pull(tab, "B1", 0.8, 0.0)
  if each(true, false) { tab.press("escape") } else { point(tab, "B1", 0.1, 0.0) }
  tab.pointer_up()
  expect readings(tab) == "12 . . . . ."
}

test "a shaky click on the rim only selects, and the known hand can't be dragged" {
  tab = open_tab("/")
  point(tab, "B1", 0.7, 0.0)
  tab.pointer_down()
  point(tab, "B1", 0.73, 0.02)
  tab.pointer_up()
  expect tab.is_visible("Generator B1")
  pull(tab, "A1", 0.8, 0.0)
  expect readings(tab) == "12 . . . . ."
}

test "a drag marks or unmarks a maybe while Maybe is on, and never takes back a dial that's set" {
  tab = open_tab("/")
  touch(tab, dial("B1"))
  tab.click("Maybe")
  drag_to_three(tab, "B1")
  expect tab.texts(css("{dial("B1")} .maybes")) == ["3"] and tab.is_visible("Generator B1, not set")
  drag_to_three(tab, "B1")
  expect readings(tab) == "12 . . . . ."
  tab.click("Maybe")
  for _ in 0..2 {
    drag_to_three(tab, "B1")
    expect tab.is_visible("Generator B1, set to 3")
  }

  tab.press("delete")
  expect readings(tab) == "12 . . . . ."
}
