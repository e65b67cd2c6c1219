import test_tabs { BrowserTab, css, open_tab }
import ./steps { block, has_class, set_dials, touch, wire }

with test_tabs

fn heading(tab: BrowserTab, name: Str) -> Text? {
  if not has_class(tab, wire(name), "pointed") { return none }
  tab.attribute(css("{wire(name)} .turned"), "transform")
}

test "a meter points one way, then the other, and then neither" {
  tab = open_tab("/")
  touch(tab, wire("B1–B2"))
  expect heading(tab, "B1–B2") == "rotate(90)" and tab.is_visible("Meter B1–B2 reads 3, B2 leads")
  touch(tab, wire("B1–B2"))
  expect heading(tab, "B1–B2") == "rotate(270)" and tab.is_visible("Meter B1–B2 reads 3, B1 leads")
  touch(tab, wire("B1–B2"))
  expect heading(tab, "B1–B2") is none
}

test "a dial that's set against an arrow is a fault, until the meter is clicked" {
  tab = open_tab("/")
  touch(tab, wire("A1–B1"))
  set_dials(tab, "B1=11")
  expect has_class(tab, wire("A1–B1"), "faulty") and heading(tab, "A1–B1") == "rotate(0)"
  touch(tab, wire("A1–B1"))
  expect not has_class(tab, wire("A1–B1"), "faulty") and heading(tab, "A1–B1") == "rotate(180)"
  touch(tab, wire("A1–B1"))
  expect heading(tab, "A1–B1") == "rotate(180)"
}

test "a wrong arrow doesn't keep the lights off" {
  tab = open_tab("/")
  touch(tab, wire("A1–A2"))
  set_dials(tab, steps.first_answer)
  expect tab.count(css(".block.lit")) == 2 and heading(tab, "A1–A2") == "rotate(270)"
}

test "when every meter matches, the block that turns the wrong way is pointed out" {
  tab = open_tab("/")
  set_dials(tab, "B1=11 C1=7 A2=3 B2=8 C2=12")
  expect has_class(tab, block("A1–B2"), "faulty") and not has_class(tab, block("B1–C2"), "faulty")
  expect tab.is_visible("1 loop is wrong")
}
