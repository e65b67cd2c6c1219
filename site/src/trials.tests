import test_tabs { BrowserTab, css, open_tab }
import ./rules/samples { town_named }
import ./steps {
  block, button_of, dial, first_answer, hint_button, hint_text, press_all, readings, seen_hint,
  set_dials, start_over, touch, wire,
}

with test_tabs

fn offered(tab: BrowserTab) -> Text { tab.texts(css(".trial button:enabled")).join(" ") }

// What a screen reader calls each dial and meter that's drawn as supposed.
fn supposed(tab: BrowserTab) -> List<Text> {
  var found = List<Text>()
  town = town_named("1")
  for part in town.junctions().map(it => dial(it.name())) + town.wires.map(it => wire(it.name())) {
    label = tab.attribute(button_of(part), "aria-label") else ""
    expect label.contains("supposed") == (tab.count(css("{part}.supposed, {part} .supposed")) > 0)
    if label.contains("supposed") { found.push(label) }
  }

  found
}

test "a trial outlasts travel and a reload, and Drop brings back what it erased" {
  set_time_limit(120s)
  tab = open_tab("/?town=1")
  set_dials(tab, "B1=1")
  tab.click("Maybe")
  set_dials(tab, "C1=3")
  tab.click("Maybe")
  for _ in 0..2 { touch(tab, wire("A1–A2")) }
  tab.click("Suppose")
  touch(tab, dial("B1"))
  tab.click("Erase")
  for _ in 0..2 { touch(tab, wire("A1–A2")) }
  set_dials(tab, "C1=7 A2=3")
  changed: List<Text> = [
    "Generator C1, set to 7, supposed",
    "Generator A2, set to 3, supposed",
    "Meter A1–A2 reads 3, A2 leads, supposed",
  ]

  expect supposed(tab) == changed
  tab.visit("/?town=2")
  expect offered(tab) == "Suppose"
  tab.visit("/?town=1")
  tab.reload()
  expect offered(tab) == "Keep Drop" and readings(tab) == "12 . 7 3 . ."
  expect supposed(tab) == changed
  tab.click("Drop")
  expect readings(tab) == "12 1 3 . . ." and tab.texts(css("{dial("C1")} .maybes")) == ["3"]
  expect tab.is_visible("Meter A1–A2 reads 3, A1 leads") and offered(tab) == "Suppose"
  tab.click("Undo")
  expect offered(tab) == "Keep Drop" and readings(tab) == "12 . 7 3 . ."
  tab.click("Keep")
  expect offered(tab) == "Suppose" and readings(tab) == "12 . 7 3 . ." and supposed(tab) == []
}

test "lighting the town ends a trial, and Undo reopens it" {
  tab = open_tab("/")
  tab.click("Suppose")
  set_dials(tab, first_answer)
  tab.press("s")
  expect tab.is_visible("The lights are on in First Light") and offered(tab) == ""
  expect supposed(tab) == []
  tab.click("Undo")
  expect offered(tab) == "Keep Drop" and readings(tab) == "12 1 5 9 4 ."
  tab.click("Drop")
  expect readings(tab) == "12 . . . . ."
  tab.click("Towns")
  expect tab.is_visible("1 of 12 towns lit")
}

test "Start over ends a trial, even one that has no marks" {
  tab = open_tab("/")
  tab.click("Suppose")
  start_over(tab)
  expect offered(tab) == "Suppose" and tab.is_disabled("Start over")
  tab.click("Undo")
  expect offered(tab) == "Keep Drop"
}

test "two tabs share a trial" {
  (first, second) = (open_tab("/"), open_tab("/"))
  set_dials(first, "B1=1")
  first.click("Suppose")
  expect offered(second) == "Keep Drop"
  set_dials(second, "C1=7")
  for tab in [first, second] { expect supposed(tab) == ["Generator C1, set to 7, supposed"] }
  first.click("Drop")
  for tab in [first, second] {
    expect readings(tab) == "12 1 . . . ." and offered(tab) == "Suppose"
  }
}

test "a hint treats a supposed mark like any other, and still counts after Drop" {
  (tab, plain) = (open_tab("/"), open_tab("/", browser: "other"))
  tab.click("Suppose")
  for it in [tab, plain] {
    set_dials(it, "B1=11")
    it.click("Hint")
  }

  expect tab.count(css(seen_hint)) == 1
  expect hint_text(tab) == hint_text(plain) and hint_button(tab) == hint_button(plain)
  tab.click("Drop")
  set_dials(tab, first_answer)
  expect tab.is_visible("All 6 generators are in step. You've had 1 hint in this town.")
}

test "S, K and D leave the focus on its dial, and S doesn't begin an open trial again" {
  tab = open_tab("/")
  press_all(tab, "right s 1 k s 2 s right 5 d")
  expect readings(tab) == "12 1 . . . ." and tab.is_focused("Generator C1, not set")
}

test "the focus goes from a trial's button to the one that takes its place" {
  tab = open_tab("/")
  tab.press_in("Suppose", "enter")
  expect tab.is_focused("Keep")
  tab.press_in(each("Keep", "Drop"), "enter")
  expect tab.is_focused("Suppose")
}

test "only the maybes that are new are supposed, and a dial that's changed back isn't" {
  tab = open_tab("/")
  press_all(tab, "right 1 right m 3 s 5 m left 2 1")
  expect readings(tab) == "12 1 3·5 . . ."
  expect supposed(tab) == ["Generator C1, not set, supposed maybe 5"]
  expect tab.texts(css(".maybes .supposed")) == ["5"] and tab.count(css(".maybe.supposed")) == 1
}

test "the workbench shows what's supposed, including a meter that a supposed dial points" {
  tab = open_tab("/")
  press_all(tab, "right 1 s right 5")
  expect supposed(tab)
    == ["Generator C1, set to 5, supposed", "Meter B1–C1 reads 4, C1 leads, supposed"]
  on_bench = css(".bench .supposed[aria-description=supposed]")
  expect tab.texts(on_bench) == ["5"]
  touch(tab, block("B1–C2"))
  expect tab.texts(on_bench) == ["+4"]
}
