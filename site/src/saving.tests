import json
import test_tabs { BrowserTab, open_tab }
import ./rules/notebook { Notebook, Sheet }
import ./steps { first_answer, readings, set_dials, start_over, touch, wire }

with test_tabs

test "dials, maybes and arrows are still there after a reload" {
  tab = open_tab("/")
  set_dials(tab, "B1=1")
  touch(tab, wire("C1–C2"))
  tab.click("Maybe")
  set_dials(tab, "A2=3 A2=9")
  tab.reload()
  expect readings(tab) == "12 1 . 3·9 . ." and tab.is_visible("Meter C1–C2 reads 5, C2 leads")
}

test "a sheet that the first release saved opens on the same town, with the same marks" {
  saved =
    `{"sheets":{"city-7":{"marks":{"dials":[[{"column":4,"row":4},4],[{"column":4,"row":3},9]],`
      + `"arrows":[{"from":{"column":3,"row":3},"to":{"column":4,"row":3},"gap":3}],`
      + `"maybes":[[{"column":3,"row":3},3]]},"hints_given":2}},"lit":["11"]}`
  open_tab("/").store(:local, "notebook", saved)
  tab = open_tab("/")
  expect tab.is_visible("Lampmouth") and readings(tab).ends_with(". 3 9 . . . . 4")
  expect tab.is_visible("Meter D4–E4 reads 3, E4 leads")
    and tab.is_visible("1 of 38 meters matched")
  tab.click("Towns")
  expect tab.is_visible("Port Ampère, lit")
}

test "what the first release saved is carried along by a move in another town" {
  saved = `{"sheets":{"1":{"marks":{"dials":[[{"column":1,"row":0},1]]}}},"lit":["11"]}`
  open_tab("/").store(:local, "notebook", saved)
  set_dials(open_tab("/?town=2"), "A1=7")
  tab = open_tab("/?town=1")
  expect readings(tab) == "12 1 . . . ."
  start_over(tab)
  tab.reload()
  expect readings(tab) == "12 . . . . ."
  tab.click("Towns")
  expect tab.is_visible("Port Ampère, lit")
}

test "hints are counted across reloads, and asking twice counts once" {
  tab = open_tab("/")
  tab.click("Hint")
  tab.click("Hint")
  tab.reload()
  set_dials(tab, first_answer)
  expect tab.is_visible("All 6 generators are in step. You've had 1 hint in this town.")
}

test "a second tab follows the first, and its Undo doesn't erase the other's work" {
  (first, second) = (open_tab("/"), open_tab("/"))
  set_dials(second, "B1=1")
  set_dials(first, "A2=9")
  expect readings(second) == "12 1 . 9 . ." and second.is_disabled("Undo")
}

test "a town can be played with damaged or full storage" {
  tab = open_tab("/")
  tab.store(:local, "notebook", "not JSON")
  tab.store(:unsent, "notebook", "not JSON")
  tab.reload()
  tab.set_storage_full(true)
  set_dials(tab, first_answer)
  expect tab.is_visible("All 6 generators are in step, without a hint.")
}

// Saves what another tab would, if it played this many Villages.
fn play_elsewhere(tab: BrowserTab, towns: Int) {
  var notebook =
    json.decode<Notebook>(tab.stored(:unsent, "notebook") else panic("nothing is saved"))
  for seed in 0..towns { notebook.write("village-{seed}", Sheet {}, false) }
  tab.store(:unsent, "notebook", json.encode(notebook))
}

test "a town that's left open keeps its marks, however many are played in another tab" {
  tab = open_tab("/?town=city-7")
  set_dials(tab, "A1=1")
  play_elsewhere(tab, 100)
  expect readings(tab).starts_with("1 . .") and tab.is_enabled("Undo")
  set_dials(tab, "B1=2")
  tab.reload()
  expect readings(tab).starts_with("1 2 .")
}

test "a half-done town of the tour is still there after a hundred others" {
  tab = open_tab("/?town=2")
  set_dials(tab, "A1=7")
  tab.visit("/?town=village-0")
  play_elsewhere(tab, 100)
  tab.click("Towns")
  tab.click("Candlewick")
  expect readings(tab) == "7 . . 2 . . . . ."
}

// A browser that's killed loses its latest writes to `:local`.
test "marks outlast a crash of the browser" {
  tab = open_tab("/")
  set_dials(tab, "B1=1")
  on_disk = tab.stored(:local, "notebook")
  set_dials(tab, "A2=9")
  tab.store(:local, "notebook", on_disk, is_heard: false)
  tab.reload()
  expect readings(tab) == "12 1 . 9 . ."
}

test "a lit town that's saved with a wrong arrow shows no fault, and has no hint" {
  tab = open_tab("/")
  set_dials(tab, first_answer)
  saved = tab.stored(:unsent, "notebook") else panic("nothing is saved")
  wrong = `"arrows":[{"from":{"column":1,"row":0},"to":{"column":0,"row":0},"gap":1}]`
  expect saved.contains(`"arrows":[]`)
  tab.store(:unsent, "notebook", saved.replace(`"arrows":[]`, wrong))
  tab.press("h")
  expect tab.is_visible("Meter A1–B1 reads 1, B1 leads")
  expect tab.is_visible("All 6 generators are in step, without a hint.")
}
