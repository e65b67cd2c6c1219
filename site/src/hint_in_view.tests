// A hint is brought into the window when it's asked for.
import test_tabs { BrowserTab, css }
import ./steps { block, hint_text, open_in_window, touch }

with test_tabs

const hint = css(".hint")

// A page scrolls by whole pixels, so an edge may be a fraction of one out.
fn is_in_window(tab: BrowserTab, target: Str, height: Int) -> Bool {
  box = tab.bounding_box(target)
  box.y > -1.0 and box.y + box.height < F64(height) + 1.0
}

fn scrolled_by(tab: BrowserTab) -> F64 { -tab.bounding_box(css(".page")).y }

test "on a phone held sideways, Hint's words are in the window" {
  tab = open_in_window("12", 844, 390, has_touch: true)
  tab.tap("Hint")
  expect hint_text(tab).starts_with("F3 leads E3.") and is_in_window(tab, hint, 390)
  expect tab.is_focused("Hint")
}

test "on a short phone Hint here scrolls back to its hint, and on a taller one it needn't" {
  height = each(560, 640)
  tab = open_in_window("12", 360, height, has_touch: true)
  touch(tab, block("C1–E2"))
  tab.scroll_by(css(".map"), 0.0, 2000.0)
  foot = scrolled_by(tab)
  tab.tap("Hint here")
  expect hint_text(tab).starts_with("E1 leads E2.") and is_in_window(tab, hint, height)
  expect tab.texts(css(".bench h2")) == ["Block C1–E2"] and tab.is_focused("Hint here")
  expect (scrolled_by(tab) == foot) == (height == 640)
}
