import test_tabs { BoundingBox, BrowserTab, open_tab, wait }
import ./steps { open_in_window, press_all, readings, set_dials }

with test_tabs

const question = "Clear your marks in this town?"

fn city_with_two_dials() -> BrowserTab {
  tab = open_tab("/?town=city-5")
  set_dials(tab, "A1=3 B1=4")
  tab
}

test "Start over asks first, and only Clear them clears the marks, which Undo brings back" {
  fresh = readings(open_tab("/?town=city-5", browser: "other"))
  tab = city_with_two_dials()
  marked = readings(tab)
  expect marked.starts_with("3 4 ")
  tab.click("Start over")
  expect tab.is_visible(question) and tab.is_focused("Cancel")
  press_all(tab, "7 enter")
  expect not tab.is_visible(question)
  tab.reload()
  expect readings(tab) == marked
  tab.double_click("Start over")
  tab.reload()
  expect readings(tab) == marked
  tab.click("Start over")
  tab.click("Clear them")
  expect readings(tab) == fresh and not tab.is_visible(question)
  tab.click("Undo")
  expect readings(tab) == marked
}

test "Cancel and Escape change nothing, not even the hint on show" {
  tab = city_with_two_dials()
  tab.click("Hint")
  before = (tab.screen(), tab.stored(:unsent, "notebook"))
  tab.click("Start over")
  if each(true, false) { tab.click("Cancel") } else { tab.press("escape") }
  expect (tab.screen(), tab.stored(:unsent, "notebook")) == before and tab.is_focused("Start over")
}

test "while Start over asks, no key makes a move, even after a click outside the question" {
  tab = city_with_two_dials()
  before = tab.stored(:unsent, "notebook")
  if each(true, false) { tab.click("Start over") } else { tab.double_click("Start over") }
  for key in "7 backspace shift+right s h ctrl+z".words() {
    tab.press(key)
    expect tab.stored(:unsent, "notebook") == before
  }

  expect tab.is_visible(question) and tab.is_focused("Cancel")
}

test "the question doesn't follow the player back to another town" {
  tab = city_with_two_dials()
  marked = readings(tab)
  tab.click("Towns")
  tab.click("First Light")
  set_dials(tab, "B1=1")
  tab.click("Start over")
  expect tab.is_visible(question)
  tab.back()
  expect not tab.is_visible(question) and readings(tab) == marked
}

// The page is scrolled so that Clear them opens just where Start over was pressed.
test "a double press of Start over clears nothing, even where its second half is on Clear them" {
  tab = open_in_window("city-5", 320, 560, has_touch: true)
  set_dials(tab, "A1=3 B1=4")
  marked = readings(tab)
  tab.click("Start over")
  accept = tab.bounding_box("Clear them")
  tab.click("Cancel")
  tab.scroll_by("Start over", 0.0, tab.bounding_box("Start over").y - accept.y)
  button = tab.bounding_box("Start over")
  (x, y) = (button.width - 10.0, button.height / 2.0)
  expect accept.overlaps(BoundingBox { x: button.x + x, y: button.y + y, width: 1.0, height: 1.0 })
  if each(true, false) {
    tab.point_at("Start over", x, y)
    tab.double_click("Start over")
  } else {
    tab.finger_down("Start over", x, y)
    tab.finger_up()
    wait(200ms)
    tab.finger_down("Clear them", button.x + x - accept.x, y)
    tab.finger_up()
  }

  expect readings(tab) == marked and tab.is_visible(question)
}
