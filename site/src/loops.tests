import test_tabs { BrowserTab, css, open_tab }
import ./steps { block, choose_steps, first_answer, has_class, readings, set_dials, touch, wire }

with test_tabs

fn heading(tab: BrowserTab, name: Str) -> Text? {
  if not has_class(tab, wire(name), "pointed") { return none }
  tab.attribute(css("{wire(name)} .turned"), "transform")
}

test "a meter points one way, then the other, and then neither" {
  tab = open_tab("/")
  touch(tab, wire("B1–B2"))
  expect heading(tab, "B1–B2") == "rotate(90)" and tab.is_visible("Meter B1–B2 reads 3, B2 leads")
  touch(tab, wire("B1–B2"))
  expect heading(tab, "B1–B2") == "rotate(270)" and tab.is_visible("Meter B1–B2 reads 3, B1 leads")
  touch(tab, wire("B1–B2"))
  expect heading(tab, "B1–B2") is none
}

test "a dial that's set against an arrow is a fault, until the meter is clicked" {
  tab = open_tab("/")
  touch(tab, wire("A1–B1"))
  set_dials(tab, "B1=11")
  expect has_class(tab, wire("A1–B1"), "faulty") and heading(tab, "A1–B1") == "rotate(0)"
  touch(tab, wire("A1–B1"))
  expect not has_class(tab, wire("A1–B1"), "faulty") and heading(tab, "A1–B1") == "rotate(180)"
  touch(tab, wire("A1–B1"))
  expect heading(tab, "A1–B1") == "rotate(180)"
}

test "a wrong arrow doesn't keep the lights off" {
  tab = open_tab("/")
  touch(tab, wire("A1–A2"))
  set_dials(tab, first_answer)
  expect tab.count(css(".block.lit")) == 2 and heading(tab, "A1–A2") == "rotate(270)"
}

test "when every meter matches, the block that turns the wrong way is pointed out" {
  tab = open_tab("/")
  set_dials(tab, "B1=11 C1=7 A2=3 B2=8 C2=12")
  expect has_class(tab, block("A1–B2"), "faulty") and not has_class(tab, block("B1–C2"), "faulty")
  expect tab.is_visible("1 loop is wrong")
}

fn verdict(tab: BrowserTab) -> Text { tab.texts(css(".verdict")).join("") }

// This is the example in README.md.
test "the first town is solved loop by loop" {
  tab = open_tab("/")
  expect tab.is_visible("Block A1–B2") and tab.is_visible("1 turn forward, so its steps total +12.")
  choose_steps(tab, ["A1 to B1: +1", "B1 to B2: +3", "B2 to A2: +5"])
  expect verdict(tab) == "+9 so far, with 1 step to choose." and not tab.is_visible("Set 3 dials")
  expect heading(tab, "A2–B2") == "rotate(180)"
  tab.click("A2 to A1: +3")
  expect verdict(tab) == "That totals +12. The loop closes."
  expect tab.texts(css(".landing")) == ["to 1", "to 4", "to 9", "to 12"]
  tab.click("Set 3 dials")
  expect readings(tab) == "12 1 . 9 4 ."

  touch(tab, block("B1–C2"))
  expect verdict(tab) == "−3 so far, with 3 steps to choose." and tab.is_disabled("B2 to B1: +3")
  choose_steps(tab, ["B1 to C1: +4", "C1 to C2: −5", "C2 to B2: +4"])
  tab.click("Set 2 dials")
  expect tab.is_visible("The lights are on in First Light")
}

test "a loop with the wrong total sets no dials, and a step can be taken back" {
  tab = open_tab("/")
  choose_steps(tab, ["A1 to B1: +1", "B1 to B2: −3", "B2 to A2: +5", "A2 to A1: −3"])
  expect verdict(tab) == "That totals 0, not +12." and not tab.is_visible("Set 3 dials")
  expect has_class(tab, block("A1–B2"), "faulty")
  tab.click("B1 to B2: −3")
  expect verdict(tab) == "+3 so far, with 1 step to choose."
  expect tab.texts(css(".landing")) == ["to 1", "", "", ""]
}

test "a loop doesn't close past a dial that disagrees with it" {
  tab = open_tab("/")
  set_dials(tab, "B2=10")
  touch(tab, block("A1–B2"))
  choose_steps(tab, ["A1 to B1: +1", "B1 to B2: +3", "B2 to A2: +5", "A2 to A1: +3"])
  expect verdict(tab) == "That puts B2 at 4, but its dial disagrees."
}

test "the spiral puts each generator at its hour, and offers both ways on" {
  tab = open_tab("/")
  choose_steps(tab, ["A1 to B1: +1", "B1 to B2: +3"])
  expect tab.texts(css(".bead")) == ["?", "?", "A1", "B1", "B2"]

  // B2 is at four o'clock, 25 units out.
  expect tab.attribute(css(".bead", text: "B2"), "transform") == "translate(21.65 12.50)"
  expect tab.count(css(".leg[d$='L21.65 12.50']")) == 1
  expect tab.count(css(".choice[d^='M21.65 12.50']")) == 2

  // Five steps back from there is eleven o'clock, 29.5 units out.
  expect tab.count(css(".choice[d$='L-14.75 -25.55']")) == 1
}

test "the spiral starts at the hour of the dial that the walk sets out from" {
  tab = open_tab("/?town=2")

  // A2 is known to be at two o'clock, and the spiral starts 16 units out.
  expect tab.attribute(css(".bead", text: "A2"), "transform") == "translate(13.86 -8.00)"
}
