import test_tabs { BrowserTab, css, open_tab }
import ./steps { dial, first_answer, readings, set_dials, touch, wire }

with test_tabs

fn offered(tab: BrowserTab) -> Text { tab.texts(css(".trial button:enabled")).join(" ") }

test "a trial outlasts travel and a reload, and Drop brings back what it erased" {
  tab = open_tab("/?town=1")
  set_dials(tab, "B1=1")
  tab.click("Maybe")
  set_dials(tab, "C1=3")
  tab.click("Maybe")
  for _ in 0..2 { touch(tab, wire("A1–A2")) }
  tab.click("Suppose")
  touch(tab, dial("B1"))
  tab.click("Erase")
  for _ in 0..2 { touch(tab, wire("A1–A2")) }
  set_dials(tab, "C1=7 A2=3")
  tab.visit("/?town=2")
  expect offered(tab) == "Suppose"
  tab.visit("/?town=1")
  tab.reload()
  expect offered(tab) == "Keep Drop" and readings(tab) == "12 . 7 3 . ."
  tab.click("Drop")
  expect readings(tab) == "12 1 3 . . ." and tab.texts(css("{dial("C1")} .maybes")) == ["3"]
  expect tab.is_visible("Meter A1–A2 reads 3, A1 leads") and offered(tab) == "Suppose"
  tab.click("Undo")
  expect offered(tab) == "Keep Drop" and readings(tab) == "12 . 7 3 . ."
  tab.click("Keep")
  expect offered(tab) == "Suppose" and readings(tab) == "12 . 7 3 . ."
}

test "lighting the town ends a trial, and Undo reopens it" {
  tab = open_tab("/")
  tab.click("Suppose")
  set_dials(tab, first_answer)
  tab.press("s")
  expect tab.is_visible("The lights are on in First Light") and offered(tab) == ""
  tab.click("Undo")
  expect offered(tab) == "Keep Drop" and readings(tab) == "12 1 5 9 4 ."
  tab.click("Drop")
  expect readings(tab) == "12 . . . . ."
  tab.click("Towns")
  expect tab.is_visible("1 of 12 towns lit")
}

test "Start over ends a trial, even one that has no marks" {
  tab = open_tab("/")
  tab.click("Suppose")
  tab.click("Start over")
  expect offered(tab) == "Suppose" and tab.is_disabled("Start over")
  tab.click("Undo")
  expect offered(tab) == "Keep Drop"
}

test "two tabs share a trial" {
  (first, second) = (open_tab("/"), open_tab("/"))
  set_dials(first, "B1=1")
  first.click("Suppose")
  expect offered(second) == "Keep Drop"
  set_dials(second, "C1=7")
  first.click("Drop")
  for tab in [first, second] {
    expect readings(tab) == "12 1 . . . ." and offered(tab) == "Suppose"
  }
}

test "a hint treats a supposed mark like any other, and still counts after Drop" {
  (tab, plain) = (open_tab("/"), open_tab("/", browser: "other"))
  tab.click("Suppose")
  for it in [tab, plain] {
    set_dials(it, "B1=11")
    it.click("Hint")
  }

  expect tab.count(css(".hint")) == 1 and tab.texts(css(".hint")) == plain.texts(css(".hint"))
  tab.click("Drop")
  set_dials(tab, first_answer)
  expect tab.is_visible("All 6 generators are in step. You've had 1 hint in this town.")
}

test "S, K and D leave the focus on its dial, and S doesn't begin an open trial again" {
  tab = open_tab("/")
  for key in "right s 1 k s 2 s right 5 d".words() { tab.press(key) }
  expect readings(tab) == "12 1 . . . ." and tab.is_focused("Generator C1, not set")
}

test "the focus goes from a trial's button to the one that takes its place" {
  tab = open_tab("/")
  tab.press_in("Suppose", "enter")
  expect tab.is_focused("Keep")
  tab.press_in(each("Keep", "Drop"), "enter")
  expect tab.is_focused("Suppose")
}
