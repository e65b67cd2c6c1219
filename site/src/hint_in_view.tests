// A hint is brought into the window when it's asked for.
import test_tabs { BoundingBox, BrowserTab, becomes_true, css }
import ./steps {
  block, dial, hint_text, open_in_window, press_all, seen_hint, set_the_stall, touch, wire,
}

with test_tabs

const hint = css(seen_hint)

fn is_in_window(tab: BrowserTab, target: Str, height: Int) -> Bool {
  box = tab.bounding_box(target)
  box.y >= 0.0 and box.y + box.height <= F64(height)
}

fn scrolled_by(tab: BrowserTab) -> F64 { -tab.bounding_box(css(".page")).y }

test "on a phone held sideways, Hint's words are in the window" {
  tab = open_in_window("12", 844, 390, has_touch: true)
  tab.tap("Hint")
  expect hint_text(tab).starts_with("F3 leads E3.") and is_in_window(tab, hint, 390)
  expect tab.is_focused("Hint")
}

test "on a short phone Hint here scrolls back to its hint, and on a taller one it needn't" {
  height = each(560, 640)
  tab = open_in_window("12", 360, height, has_touch: true)
  touch(tab, block("C1–E2"))
  tab.scroll_by(css(".map"), 0.0, 2000.0)
  foot = scrolled_by(tab)
  tab.tap("Hint here")
  expect hint_text(tab).starts_with("E1 leads E2.") and is_in_window(tab, hint, height)
  expect tab.texts(css(".bench h2")) == ["Block C1–E2"] and tab.is_focused("Hint here")
  expect (scrolled_by(tab) == foot) == (height == 640)
}

test "the second half of a double press doesn't mark what the scroll has put under it" {
  tab = open_in_window("12", 844, 300)
  touch(tab, block("C1–E2"))
  tab.point_at("Hint here", 10.0, 16.0)
  button = tab.bounding_box("Hint here")
  spot = BoundingBox { x: button.x + 10.0, y: button.y + 16.0, width: 1.0, height: 1.0 }
  tab.double_click("Hint here")
  expect tab.bounding_box(css(".legs")).overlaps(spot)
  expect is_in_window(tab, hint, 300) and tab.is_disabled("Undo")
}

test "with the focus on a supposition's steps, Down and Up scroll the page, and move to no dial" {
  tab = open_in_window("hard-lesson", 320, 180)
  set_the_stall(tab)
  tab.click("Hint")
  tab.focus("What would follow")
  for (key, way) in [("down", 1.0), ("up", -1.0)] {
    before = scrolled_by(tab)
    tab.press(key)
    expect becomes_true(5s, () => (scrolled_by(tab) - before) * way > 0.0)
    expect tab.is_focused("What would follow") and tab.texts(css(".bench h2")) == ["Block C1–D2"]
  }
}

type Way = hint_button | hint_key | hint_key_on_a_dial | hint_here_button | hint_here_key

// Returns how far the page was scrolled just before the press.
fn ask(way: Way, tab: BrowserTab, scroll: F64) -> F64 {
  touch(tab, if way == :hint_key_on_a_dial { dial("D3") } else { block("B1–C2") })
  if way == :hint_key { tab.focus("Hint here") }
  tab.scroll_by(css(".map"), 0.0, scroll)
  if way == :hint_button { tab.hover("Hint") }
  if way == :hint_here_button { tab.hover("Hint here") }
  before = scrolled_by(tab)
  match way {
    :hint_button => tab.click("Hint")
    :hint_key | :hint_key_on_a_dial => tab.press("h")
    :hint_here_button => tab.click("Hint here")
    :hint_here_key => tab.press("shift+h")
  }

  before
}

// The first gives a hint that opens a block, the second one that selects a dial, and the last a
// supposition, which is taller than the smallest window.
type Stage = blank | one_arrow | stall

test "however it's asked for, all of a hint is in the window, or its start, with no needless scroll" {
  set_time_limit(3m)
  (width, height) = each((1024, 690), (844, 390), (360, 560), (320, 180))
  stage = Stage.all[each(0..3)]
  tab = open_in_window("hard-lesson", width, height)
  if stage == :one_arrow { touch(tab, wire("A1–A2")) }
  if stage == :stall { set_the_stall(tab) }
  for way in Way.all {
    if stage == :stall and way is :hint_here_button | :hint_here_key { continue }
    for scroll in [-2000.0, 300.0, 2000.0] {
      before = ask(way, tab, scroll)
      box = tab.bounding_box(hint)
      wanted = if box.height <= F64(height) { hint } else { css("{seen_hint} > p") }
      expect is_in_window(tab, wanted, height)

      // None of its words are cut off inside it.
      expect tab.bounding_boxes(css("{seen_hint} p"))
        .all(it => it.y + it.height < box.y + box.height)

      // A hint may open a shorter tool, and a page can't stay scrolled past its foot.
      unmoved = min(before, (tab.bounding_box(css(".page")).height - F64(height)).round())
      if 0.0 <= box.y + scrolled_by(tab) - unmoved <= F64(height) - box.height {
        expect scrolled_by(tab) == unmoved
      }

      // This closes the hint. Without it, the next press is for one that's on show already.
      if scroll > 0.0 { press_all(tab, "s ctrl+z ctrl+shift+z ctrl+z") }
    }
  }
}
