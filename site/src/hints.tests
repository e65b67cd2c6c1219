import test_tabs { BrowserTab, css, open_tab }
import ./steps { block, dial, has_class, readings, set_dials, touch, wire }

with test_tabs

fn hint_text(tab: BrowserTab) -> Text { tab.texts(css(".hint p")).join("") }

test "a hint shows its conflict, and changes nothing until it's pencilled in" {
  tab = open_tab("/")
  touch(tab, dial("C2"))
  tab.click("Hint")
  expect hint_text(tab)
    == "B1 leads A1. If A1 led, the steps from A1 round block A1–B2 would be −1, ±3, ±5, ±3. Those can't total +12."
  expect has_class(tab, wire("A1–B1"), "hinted") and has_class(tab, block("A1–B2"), "selected")
  expect tab.is_disabled("Undo")
  tab.click("Pencil it in")
  expect hint_text(tab) == "" and tab.is_visible("Meter A1–B1 reads 1, B1 leads")
  tab.click("Hint")
  expect hint_text(tab) == "B1 is at 1. It's 1 step ahead of A1's 12."
  expect tab.texts(css(".bench h2")) == ["Generator B1"]
  tab.click("Pencil it in")
  expect readings(tab) == "12 1 . . . ."
}

test "a hint corrects a mistake, and doesn't build on it" {
  tab = open_tab("/")
  set_dials(tab, "A2=3")
  tab.click("Hint")
  expect hint_text(tab).starts_with("One of your marks is off. A1 leads A2. If A2 led")
  expect has_class(tab, wire("A1–A2"), "hinted")
  tab.click("Correct it")
  tab.click("Hint")
  expect hint_text(tab) == "One of your marks is off. A2 is at 9. It's 3 steps behind A1's 12."
  tab.click("Correct it")
  expect readings(tab) == "12 . . 9 . ."
}

test "a hint stays while the player looks around, and goes when the marks change" {
  tab = open_tab("/")
  tab.click("Hint")
  touch(tab, dial("C1"))
  expect hint_text(tab) != ""
  tab.click("Position 2")
  expect hint_text(tab) == ""
  tab.click("Hint")
  tab.click("Undo")
  expect hint_text(tab) == ""
}

test "hints alone light the first town" {
  tab = open_tab("/")
  for _ in 0..10 {
    tab.click("Hint")
    tab.click("Pencil it in")
  }

  expect readings(tab) == "12 1 5 9 4 12" and tab.is_disabled("Hint")
}

test "with no turn beside it, a town opens at its known generator, and a hint counts along a 0" {
  tab = open_tab("/?town=borough-23084")
  expect tab.texts(css(".bench h2")) == ["Generator A4"]
  tab.click("Hint")
  expect hint_text(tab) == "A3 is at 5. Its meter shows no gap from A4's 5."
}

test "a hint says where its steps start, since the loop tool may start elsewhere" {
  tab = open_tab("/?town=4")
  set_dials(tab, "C1=12")
  for _ in 0..5 {
    tab.click("Hint")
    tab.click("Pencil it in")
  }

  tab.click("Hint")
  expect tab.texts(css(".legs li"))[0].starts_with("C1 → C2")
  expect hint_text(tab)
    == "B2 leads B1. If B1 led, the steps from B1 round block B1–C2 would be −2, −4, −3, +3. Those can't total −12."
}
