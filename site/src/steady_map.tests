// The map stays where it is while a meter is pressed, since a meter may need two presses.
import random
import test_tabs { BoundingBox, BrowserTab, css, wait }
import ./rules/samples { crossed_answer }
import ./steps {
  block, button_of, dial, hint_text, meter_label, open_in_window, pencil_in_hints, set_dials,
  set_dials_like, set_the_stall, start_over, touch, wire,
}

with test_tabs

const map = css(".map")

// Clicks wherever the pointer is.
fn click_again(tab: BrowserTab) {
  tab.pointer_down()
  tab.pointer_up()
}

test "two clicks at one spot mark a supposition's conclusion, quickly or slowly" {
  set_time_limit(120s)
  (width, height) = each((1366, 650), (1920, 950))
  tab = open_in_window("hard-borough-8", width, height)
  pencil_in_hints(tab, 19)
  tab.click("Hint")
  expect hint_text(tab).starts_with("A3 leads B3. Suppose B3 led.")
  before = tab.bounding_box(map)
  target = button_of(wire("A3–B3"))
  if each(true, false) {
    tab.double_click(target)
  } else {
    tab.hover(target)
    click_again(tab)
    wait(2s)
    click_again(tab)
  }

  expect meter_label(tab, "A3–B3").ends_with("A3 leads") and tab.bounding_box(map) == before
  expect hint_text(tab) == "" and tab.texts(css(".advice")).size == 1
}

test "on a phone held sideways, the tap that closes a plain hint leaves the map alone" {
  tab = open_in_window("12", 844, 390, has_touch: true)
  tab.tap("Hint")
  expect hint_text(tab).starts_with("F3 leads E3.")
  target = button_of(wire("E3–F3"))
  tab.hover(target)
  before = tab.bounding_box(map)
  tab.tap(target)
  expect hint_text(tab) == "" and tab.bounding_box(map) == before
}

test "the map gets its room back once a hint is pencilled in, or in the next town" {
  tab = open_in_window("hard-lesson", 1366, 650)
  (full, other) = (tab.bounding_box(map), open_in_window("1", 1366, 650).bounding_box(map))
  set_the_stall(tab)
  tab.click("Hint")
  touch(tab, wire("C2–D2"))
  expect tab.bounding_box(map).height < full.height
  if each(true, false) {
    for button in ["Undo", "Hint", "Pencil it in"] { tab.click(button) }
    expect tab.bounding_box(map) == full
  } else {
    for button in ["Towns", "First Light"] { tab.click(button) }
    expect tab.bounding_box(map) == other
  }
}

test "a closed hint's room is kept through other moves, except while the lights are on" {
  set_time_limit(120s)
  tab = open_in_window("hard-lesson", 1366, 650)
  full = tab.bounding_box(map)
  set_the_stall(tab)
  tab.click("Hint")
  smaller = tab.bounding_box(map)
  expect smaller.height < full.height
  touch(tab, wire("C3–D3"))
  expect hint_text(tab) == "" and tab.bounding_box(map) == smaller
  set_dials(tab, "C2=8")
  expect tab.bounding_box(map) == smaller
  tab.click("Undo")
  expect tab.bounding_box(map) == smaller
  start_over(tab)
  expect tab.bounding_box(map) == smaller
  tab.click("Undo")
  set_dials_like(tab, crossed_answer)
  expect tab.is_visible("Next town") and tab.bounding_box(map) == full
  tab.click("Undo")
  expect tab.bounding_box(map) == smaller
}

test "nothing moves as a tried supposition starts and stops calling a mark off" {
  tab = open_in_window("hard-lesson", each(844, 360), 600)
  set_the_stall(tab)
  for _ in 0..2 { touch(tab, wire("C1–C2")) }
  for button in ["Hint", "Suppose", "C2 to C1: +2"] { tab.click(button) }
  tab.hover(button_of(wire("C1–C2")))
  before = layout(tab)
  for is_off in [false, true, false] {
    click_again(tab)
    expect hint_text(tab).starts_with("One of your marks is off.") == is_off
    expect layout(tab) == before
  }
}

type Action = hint | hint_here | suppose | drop | undo | open_block | open_dial

fn act(action: Action, tab: BrowserTab, edit rng: random.Rng) {
  match action {
    :hint => tab.press("h")
    :hint_here => {
      touch(tab, block("C1–D2"))
      tab.press("shift+h")
    }
    :suppose => tab.press("s")
    :drop => tab.press("d")
    :undo => tab.press("ctrl+z")
    :open_block => touch(tab, block(["B1–C2", "C1–D2", "B2–C3"][rng.below(3)]))
    :open_dial => touch(tab, dial("C2"))
  }
}

// The page has to keep its height too. In some window or other, a change would scroll the page or
// bring a scroll bar, and either of those moves the map.
fn layout(tab: BrowserTab) -> List<BoundingBox> { tab.bounding_boxes(css(".page, .map")) }

test "whatever is on show, and in whatever window, pressing a meter moves nothing" {
  set_time_limit(3m)
  (width, height) = each((1366, 650), (1024, 690), (844, 390), (700, 800), (440, 700), (280, 650))
  var rng = random.new(width)
  tab = open_in_window("hard-lesson", width, height)
  set_the_stall(tab)
  actions: List<Action> = [:hint, :hint, :suppose] + Action.all
  for _ in 0..20 {
    for _ in 0..3 { act(actions[rng.below(actions.size)], tab, edit rng) }
    name = ["C1–C2", "C1–C2", "B2–C2", "C2–D2"][rng.below(4)]
    tab.scroll_by(map, 0.0, 2000.0)
    tab.hover(button_of(wire(name)))
    before = layout(tab)

    // Three presses take a meter all the way round.
    for _ in 0..3 + rng.below(2) {
      label = meter_label(tab, name)
      click_again(tab)
      expect layout(tab) == before and meter_label(tab, name) != label
    }
  }
}
