import test_tabs { BrowserTab, css, open_tab }
import ./steps {
  block, dial, has_class, hint_text, is_at_the_stall, pencil_in_hints, readings, set_dials,
  set_the_stall, touch, wire,
}

with test_tabs

test "a hint shows its conflict, and changes nothing until it's pencilled in" {
  tab = open_tab("/")
  touch(tab, dial("C2"))
  tab.click("Hint")
  expect hint_text(tab)
    == "B1 leads A1. If A1 led, the steps from A1 round block A1–B2 would be −1, ±3, ±5, ±3. Those can't total +12."
  expect has_class(tab, wire("A1–B1"), "hinted") and has_class(tab, block("A1–B2"), "selected")
  expect tab.is_disabled("Undo")
  tab.click("Pencil it in")
  expect hint_text(tab) == "" and tab.is_visible("Meter A1–B1 reads 1, B1 leads")
  tab.click("Hint")
  expect hint_text(tab) == "B1 is at 1. It's 1 step ahead of A1's 12."
  expect tab.texts(css(".bench h2")) == ["Generator B1"]
  tab.click("Pencil it in")
  expect readings(tab) == "12 1 . . . ."
}

test "a hint corrects a mistake, and doesn't build on it" {
  tab = open_tab("/")
  set_dials(tab, "A2=3")
  tab.click("Hint")
  expect hint_text(tab).starts_with("One of your marks is off. A1 leads A2. If A2 led")
  expect has_class(tab, wire("A1–A2"), "hinted")
  tab.click("Correct it")
  tab.click("Hint")
  expect hint_text(tab) == "One of your marks is off. A2 is at 9. It's 3 steps behind A1's 12."
  tab.click("Correct it")
  expect readings(tab) == "12 . . 9 . ."
}

test "a hint stays while the player looks around, and goes when the marks change" {
  tab = open_tab("/")
  tab.click("Hint")
  touch(tab, dial("C1"))
  expect hint_text(tab) != ""
  tab.click("Position 2")
  expect hint_text(tab) == ""
  tab.click("Hint")
  tab.click("Undo")
  expect hint_text(tab) == ""
}

test "hints alone light the first town" {
  tab = open_tab("/")
  pencil_in_hints(tab, 10)
  expect readings(tab) == "12 1 5 9 4 12" and tab.is_disabled("Hint")
}

test "with no turn beside it, a town opens at its known generator, and a hint counts along a 0" {
  tab = open_tab("/?town=borough-23084")
  expect tab.texts(css(".bench h2")) == ["Generator A4"]
  tab.click("Hint")
  expect hint_text(tab) == "A3 is at 5. Its meter shows no gap from A4's 5."
}

test "a hint says where its steps start, since the loop tool may start elsewhere" {
  tab = open_tab("/?town=4")
  set_dials(tab, "C1=12")
  pencil_in_hints(tab, 5)
  tab.click("Hint")
  expect tab.texts(css(".legs li"))[0].starts_with("C1 → C2")
  expect hint_text(tab)
    == "B2 leads B1. If B1 led, the steps from B1 round block B1–C2 would be −2, −4, −3, +3. Those can't total −12."
}

fn pencil_in_until_a_supposition(tab: BrowserTab) {
  tab.press("h")
  while tab.count(css(".sequel")) == 0 {
    tab.press_in("Pencil it in", "enter")
    tab.press("h")
  }
}

// What the map's tag says at this place.
fn tag_at(tab: BrowserTab, place: Str) -> List<Text> { tab.texts(css(".step[data-at='{place}']")) }

test "in Crossed Wires, one supposition is told and traced, and plain hints do the rest" {
  set_time_limit(120s)
  tab = open_tab("/?town=hard-lesson")
  pencil_in_until_a_supposition(tab)
  expect is_at_the_stall(tab) and tab.count(css(".wire.pointed")) == 8
  expect hint_text(tab).lines() == [
    "C2 leads C1. Suppose C1 led.",
    "C2 would be at 4. It's 2 steps behind C1's 6.",
    "C3 would lead C2. Otherwise C3 would be at 2. That's 6 from B3's 8, but their meter reads 2.",
    "D2 would lead C2. Otherwise the steps from C2 round block C2–D3 would be −5, ±1, ±4, −2. Those can't total 0.",
    "But then the steps from C1 round block C1–D2 would be ±3, ±4, −5, +2. Those can't total 0.",
  ]

  expect tab.texts(css(".step")) == ["?", "1", "2", "3"]
  for (place, tag) in [
    ("C1 leads C2", "?"), ("C2", "1"), ("C3 leads C2", "2"), ("D2 leads C2", "3"),
  ] {
    expect tag_at(tab, place) == [tag]
  }

  expect tab.attribute(css(".breakdown"), "data-at") == "C1–D2"
  tab.press_in("Pencil it in", "enter")
  expect is_at_the_stall(tab) and tab.count(css(".wire.pointed")) == 9
  expect tab.is_visible("Meter C1–C2 reads 2, C2 leads") and tab.count(css(".trail")) == 0
  while tab.is_enabled("Hint") {
    tab.press("h")
    expect tab.count(css(".sequel, .trail")) == 0
    tab.press_in("Pencil it in", "enter")
  }

  expect readings(tab) == "12 11 6 9 5 6 8 1 1 8 10 2"
}

test "a supposition counts as one hint, stays as a trial opens, and fits a phone" {
  set_time_limit(120s)
  tab = open_tab("/?town=hard-lesson")
  tab.resize(360, 700)
  set_the_stall(tab)
  tab.click("Hint")
  tab.click("Suppose")
  expect tab.count(css(".sequel")) == 1 and not tab.overflows_horizontally(css("html"))
  set_dials(tab, "D1=9 C2=8 D2=1 C3=10 D3=2")
  expect tab.is_visible("All 12 generators are in step. You've had 1 hint in this town.")
}

test "a conflict at a meter is pointed out there, and left behind on the way to a smaller town" {
  set_time_limit(120s)
  tab = open_tab("/?town=hard-borough-120")
  pencil_in_until_a_supposition(tab)
  expect tab.texts(css(".conflict"))
    == ["But then D1's 12 would be 0 from C1's 12, and their meter reads 4."]
  expect tab.attribute(css(".breakdown"), "data-at") == "C1–D1"
  tab.press_in(css(".sequel"), "down")
  expect tab.is_focused(css(".sequel"))
  tab.click("Towns")
  tab.click("First Light")
  expect readings(tab) == "12 . . . . ." and tab.count(css(".sequel, .trail")) == 0
}
