import test_tabs { open_tab }
import ./steps { first_answer, readings, set_dials, touch, wire }

with test_tabs

test "dials, maybes and arrows are still there after a reload" {
  tab = open_tab("/")
  set_dials(tab, "B1=1")
  touch(tab, wire("C1–C2"))
  tab.click("Maybe")
  set_dials(tab, "A2=3 A2=9")
  tab.reload()
  expect readings(tab) == "12 1 . 3·9 . ." and tab.is_visible("Meter C1–C2 reads 5, C2 leads")
}

test "hints are counted across reloads, and asking twice counts once" {
  tab = open_tab("/")
  tab.click("Hint")
  tab.click("Hint")
  tab.reload()
  set_dials(tab, first_answer)
  expect tab.is_visible("All 6 generators are in step. You've had 1 hint in this town.")
}

test "a second tab follows the first, and its Undo doesn't erase the other's work" {
  (first, second) = (open_tab("/"), open_tab("/"))
  set_dials(second, "B1=1")
  set_dials(first, "A2=9")
  expect readings(second) == "12 1 . 9 . ." and second.is_disabled("Undo")
}

test "a town can be played with damaged or full storage" {
  tab = open_tab("/")
  tab.store(:local, "notebook", "not JSON")
  tab.reload()
  tab.set_storage_full(true)
  set_dials(tab, first_answer)
  expect tab.is_visible("All 6 generators are in step, without a hint.")
}
