import test_tabs { BrowserTab, css, open_tab }
import ./steps { dial, readings }

with test_tabs

// Moves the pointer to a point that's measured from a dial's center, in that dial's radii.
fn point(tab: BrowserTab, name: Str, right: F64, down: F64) {
  grip = css("{dial(name)} [role=button]")
  radius = tab.bounding_box(grip).width / 2.0
  tab.point_at(grip, radius * (1.0 + right), radius * (1.0 + down))
}

fn pull(tab: BrowserTab, name: Str, right: F64, down: F64) {
  point(tab, name, 0.0, 0.0)
  tab.pointer_down()
  point(tab, name, right, down)
}

test "a hand follows a drag, and is set in one step when it's let go" {
  tab = open_tab("/")
  pull(tab, "B1", -0.8, 0.0)
  expect readings(tab) == "12 9 . . . ." and tab.is_disabled("Undo")
  point(tab, "B1", 0.7, -1.2)
  tab.pointer_up()
  point(tab, "B1", 0.0, 0.8)
  expect readings(tab) == "12 1 . . . ." and tab.is_visible("1 of 7 meters matched")
  tab.click("Undo")
  expect readings(tab) == "12 . . . . ."
}

test "a drag is called off by Escape, or by going back to the center" {
  tab = open_tab("/")
  pull(tab, "B1", 0.8, 0.0)
  if each(true, false) { tab.press("escape") } else { point(tab, "B1", 0.1, 0.0) }
  tab.pointer_up()
  expect readings(tab) == "12 . . . . ."
}

test "a shaky click on the rim only selects, and the known hand can't be dragged" {
  tab = open_tab("/")
  point(tab, "B1", 0.7, 0.0)
  tab.pointer_down()
  point(tab, "B1", 0.73, 0.02)
  tab.pointer_up()
  expect tab.is_visible("Generator B1")
  pull(tab, "A1", 0.8, 0.0)
  expect readings(tab) == "12 . . . . ."
}
