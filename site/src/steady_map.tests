// The map stays where it is while a meter is pressed, since a meter may need two presses.
import test_tabs { BrowserTab, css, wait }
import ./steps { hint_text, meter_label, open_in_window, wire }

with test_tabs

const map = css(".map")

// Clicks wherever the pointer is.
fn click_again(tab: BrowserTab) {
  tab.pointer_down()
  tab.pointer_up()
}

test "two clicks at one spot mark a supposition's conclusion, quickly or slowly" {
  set_time_limit(120s)
  (width, height) = each((1366, 650), (1920, 950))
  tab = open_in_window("hard-borough-8", width, height)
  for _ in 0..19 {
    tab.click("Hint")
    tab.click("Pencil it in")
  }

  tab.click("Hint")
  expect hint_text(tab).starts_with("A3 leads B3. Suppose B3 led.")
  before = tab.bounding_box(map)
  target = css("{wire("A3–B3")} [role=button]")
  if each(true, false) {
    tab.double_click(target)
  } else {
    tab.hover(target)
    click_again(tab)
    wait(2s)
    click_again(tab)
  }

  expect meter_label(tab, "A3–B3").ends_with("A3 leads") and tab.bounding_box(map) == before
  expect hint_text(tab) == "" and tab.texts(css(".advice")).size == 1
}

test "on a phone held sideways, the tap that closes a plain hint leaves the map alone" {
  tab = open_in_window("12", 844, 390, has_touch: true)
  tab.tap("Hint")
  expect hint_text(tab).starts_with("F3 leads E3.")
  target = css("{wire("E3–F3")} [role=button]")
  tab.hover(target)
  before = tab.bounding_box(map)
  tab.tap(target)
  expect hint_text(tab) == "" and tab.bounding_box(map) == before
}
