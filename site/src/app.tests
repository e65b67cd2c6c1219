import test_tabs { BrowserTab, css, open_tab }
import ./rules/places { Place }
import ./steps { block, dial, light, readings, touch, wire }

with test_tabs

test "the first town shows its meters, its turns and one known generator" {
  tab = open_tab("/")
  expect tab.texts(css(".map .gap")) == ["1", "3", "5", "3", "4", "5", "4"]
  expect tab.texts(css(wire("A2–B2"))) == ["5"]
  expect tab.attribute(css(wire("A2–B2")), "transform") == "translate(50 100)"
  expect tab.texts(css(".map .turns")) == ["+1", "0"]
  expect readings(tab) == "12 . . . . ."
  expect tab.attribute(css(dial("C2")), "transform") == "translate(200 100)"
}

// Reads a dial from the angle of its hand.
fn hour_at(tab: BrowserTab, name: Str) -> Int? {
  transform = try tab.attribute(css("{dial(name)} .hand"), "transform")
  (try transform.replace("rotate(", "").replace(")", "").to_int()) / 30
}

test "in a lit town, every meter and number on the map agrees with the hands" {
  town = Place.tour(:long_acre).town()
  tab = open_tab("/?town=4")
  light(tab, "4")
  expect tab.count(css(".block.lit")) == 5
  for lot in town.blocks.map(it => it.lot) {
    names = lot.edge().map(junction => junction.name())
    var total = 0
    for i, from in names {
      to = names[(i + 1) % names.size]
      (some(start), some(end)) =
        (hour_at(tab, from), hour_at(tab, to)) else panic("a hand is missing")
      step = (end - start + 18) % 12 - 6
      expect tab.texts(css("{wire("{from}–{to}")}, {wire("{to}–{from}")}")) == ["{step.abs()}"]
      total += step
    }

    for shown in tab.texts(css("{block(lot.name())} .turns")) {
      expect shown.replace("−", "-").to_int() == total / 12
    }
  }

  expect tab.count(css(".turns")) == 4
}

test "each kind of block says what its steps have to total" {
  tab = open_tab("/?town=3")
  touch(tab, block("A1–B2"))
  expect tab.is_visible("No number, so any multiple of 12 will do.")
  touch(tab, block("B1–C2"))
  expect tab.is_visible("1 turn back, so its steps total −12.")
}

test "keys don't reach the town while the rules are open" {
  tab = open_tab("/")
  touch(tab, dial("B1"))
  tab.click("Rules")
  expect tab.is_visible("Pencilling")
  tab.press("5")
  tab.press("escape")
  expect not tab.is_visible("Pencilling") and readings(tab) == "12 . . . . ."
}

test "the rules explain a supposition with a picture, and list a trial's keys" {
  tab = open_tab("/")
  tab.click("Rules")
  expect tab.texts(css(".supposing svg text")) == ["?", "1", "2", "3"]
  expect tab.has_text(css(".supposing"), "the first meter points the other way")
  tab.click("Keyboard")
  expect tab.is_visible("Suppose: open a trial") and tab.is_visible("Drop the trial's marks")
}

test "the largest town and its workbench fit a small phone" {
  tab = open_tab("/?town=12")
  tab.resize(340, 700)
  expect not tab.overflows_horizontally(css("html"))
    and not tab.overflows_horizontally(css(".bench"))
}

test "random play never breaks the page" {
  set_time_limit(120s)
  open_tab("/?town={each("1", "4", "hard-lesson")}").run_random_steps(150)
}
