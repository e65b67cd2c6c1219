import test_tabs { css, open_tab, wait }
import time
import ./steps { block, first_answer, readings, set_dials, touch }

with test_tabs

test "the next town starts clean, and Back returns to the one before" {
  tab = open_tab("/")
  set_dials(tab, first_answer)
  tab.click("Next town")
  expect tab.address() == "/?town=2" and tab.is_visible("Town 2 of 12")
  expect readings(tab) == ". . . 2 . . . . ." and tab.is_disabled("Undo")
  tab.back()
  expect tab.is_visible("The lights are on in First Light")
}

test "the atlas shows which towns have been lit, even after starting over" {
  tab = open_tab("/")
  set_dials(tab, first_answer)
  tab.click("Start over")
  tab.click("Towns")
  expect tab.is_visible("1 of 12 towns lit") and tab.texts(css(".tile.lit")) == ["First Light"]
}

test "a hint and a selection are left behind on the way to a smaller town" {
  tab = open_tab("/?town=5")
  tab.click("Hint")
  touch(tab, block("C3–D4"))
  expect tab.is_visible("Pencil it in")
  tab.click("Towns")
  tab.click("First Light")
  expect tab.is_visible("Block A1–B2") and not tab.is_visible("Pencil it in")
}

test "a plain address opens the town that was played last" {
  tab = open_tab("/?town=2")
  set_dials(tab, "A1=6")
  tab.visit("/")
  expect tab.address() == "/?town=2" and readings(open_tab("/")) == "6 . . 2 . . . . ."
}

test "a random town's address gives a friend the same town" {
  tab = open_tab("/")
  tab.click("Towns")
  tab.click("Village")
  friend = open_tab(tab.address(), browser: "friend")
  expect tab.address().starts_with("/?town=village-") and tab.count(css(".dial")) == 9
  expect friend.texts(css(".map text")) == tab.texts(css(".map text"))
}

test "today's town is another one tomorrow" {
  tab = open_tab("/")
  tab.click("Towns")
  tab.click("Today's town")
  expect tab.address() == "/?town={time.date(Clock.now())}"
  meters = tab.texts(css(".gap"))
  wait(24h)
  tab.click("Towns")
  tab.click("Today's town")
  expect tab.texts(css(".gap")) != meters
}

test "a link that names no town says so" {
  tab = open_tab("/?town=atlantis")
  expect tab.is_visible("That link names no town, so here's First Light.")
  expect tab.address() == "/?town=1"
}
