// What becomes of a hint while it's tried out in a trial.
import test_tabs { BrowserTab, css, open_tab }
import ./steps { dial, hint_button, hint_text, meter_label, set_dials, set_the_stall, touch, wire }

with test_tabs

fn hint_at_the_stall() -> BrowserTab {
  tab = open_tab("/?town=hard-lesson")
  set_the_stall(tab)
  tab.click("Hint")
  expect hint_text(tab).starts_with("C2 leads C1. Suppose C1 led.")
  tab
}

// The hint's words and its button, and then its tags on the map.
fn on_show(tab: BrowserTab) -> List<Text> {
  words = "{hint_text(tab)}\n{hint_button(tab)}".trim()
  words.lines().map(line => "{line}") + tab.texts(css(".step"))
}

test "a supposition stays as it's tried, through Undo, Redo and Drop, and counts once" {
  set_time_limit(120s)
  tab = hint_at_the_stall()
  given = on_show(tab)
  expect tab.texts(css(".step")) == ["?", "1", "2", "3"]
  tab.click("Suppose")
  for leader in ["C2", "C1"] {
    touch(tab, wire("C1–C2"))
    expect meter_label(tab, "C1–C2").contains("{leader} leads") and on_show(tab) == given
  }

  tab.click("Hint")
  expect on_show(tab) == given
  set_dials(tab, "C2=4")
  expect on_show(tab) == given
  for name in ["C2–C3", "C2–D2"] {
    touch(tab, wire(name))
    expect on_show(tab) == given
  }

  for button in ["Undo", "Redo", "Drop"] {
    tab.click(button)
    expect on_show(tab) == given
  }

  tab.click("Pencil it in")
  expect meter_label(tab, "C1–C2").ends_with("C2 leads") and on_show(tab) == []
  set_dials(tab, "D1=9 C2=8 D2=1 C3=10 D3=2")
  expect tab.is_visible("All 12 generators are in step. You've had 1 hint in this town.")
}

test "a supposition goes with a mark that it builds on" {
  tab = hint_at_the_stall()
  tab.click("Suppose")
  touch(tab, dial("C1"))
  tab.click(each("Erase", "Position 7"))
  expect on_show(tab) == []
}

test "a supposition outlasts its own conclusion, until that's kept or pencilled in" {
  tab = hint_at_the_stall()
  given = on_show(tab)
  tab.click("Suppose")
  touch(tab, wire("C1–C2"))
  expect on_show(tab) == given
  tab.click(each("Keep", "Pencil it in"))
  expect on_show(tab) == [] and meter_label(tab, "C1–C2").contains("C2 leads")
}

test "once the opposite arrow is kept, a supposition corrects it like any hint" {
  tab = hint_at_the_stall()
  tab.click("Suppose")
  for _ in 0..2 { touch(tab, wire("C1–C2")) }
  tab.click("Keep")
  expect hint_text(tab).starts_with("One of your marks is off. C2 leads C1.")
  tab.click("Correct it")
  expect on_show(tab) == [] and meter_label(tab, "C1–C2").ends_with("C2 leads")
}

test "a supposition that began as a correction says so only while the mark is still off" {
  tab = hint_at_the_stall()
  plain = on_show(tab)
  for _ in 0..2 { touch(tab, wire("C1–C2")) }
  tab.click("Hint")
  given = on_show(tab)
  expect given[0] == "One of your marks is off. C2 leads C1. Suppose C1 led."
  tab.click("Suppose")
  touch(tab, wire("C2–C3"))
  expect on_show(tab) == given
  for expected in [plain, plain, given] {
    touch(tab, wire("C1–C2"))
    expect on_show(tab) == expected
  }
}

test "a supposition that's first given in a trial corrects a supposed arrow, until Drop" {
  tab = open_tab("/?town=hard-lesson")
  set_the_stall(tab)
  tab.click("Suppose")
  for _ in 0..2 { touch(tab, wire("C1–C2")) }
  tab.click("Hint")
  expect on_show(tab)[0] == "One of your marks is off. C2 leads C1. Suppose C1 led."
  expect hint_button(tab) == "Correct it"
  tab.click("Drop")
  expect on_show(tab)[0] == "C2 leads C1. Suppose C1 led."
  expect hint_button(tab) == "Pencil it in"
}

test "a move in another tab closes a supposition that's being tried, and leaves the trial open" {
  (first, second) = (hint_at_the_stall(), open_tab("/?town=hard-lesson"))
  first.click("Suppose")
  expect on_show(first).has("?") and first.is_enabled("Undo")
  touch(second, wire("C3–D3"))
  expect meter_label(first, "C3–D3").ends_with("D3 leads, supposed")
  expect first.is_enabled("Keep") and first.is_enabled("Drop")
  expect on_show(first) == [] and first.is_disabled("Undo")
}

test "with no trial open, a supposition goes with the first mark" {
  tab = hint_at_the_stall()
  touch(tab, wire(each("C1–C2", "C3–D3")))
  expect on_show(tab) == []
}

test "a plain hint goes with the first mark, even in a trial" {
  tab = open_tab("/")
  tab.click("Suppose")
  tab.click("Hint")
  expect hint_text(tab).starts_with("B1 leads A1.")
  set_dials(tab, "C2=3")
  expect on_show(tab) == []
}
