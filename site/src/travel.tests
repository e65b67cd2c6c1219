import test_tabs { css, open_blank_tab, open_tab, wait }
import time
import ./rules/phase { numeral }
import ./rules/samples { town_named }
import ./steps {
  block, dial, first_answer, light, readings, set_dials, set_dials_like, start_over, touch, wire,
}

with test_tabs

test "the next town starts clean, and Back returns to the one before" {
  tab = open_tab("/")
  set_dials(tab, first_answer)
  tab.click("Next town")
  expect tab.address() == "/?town=2" and tab.is_visible("Town 2 of 12")
  expect readings(tab) == ". . . 2 . . . . ." and tab.is_disabled("Undo")
  tab.back()
  expect tab.is_visible("The lights are on in First Light")
}

test "the atlas shows which towns have been lit, even after starting over" {
  tab = open_tab("/")
  set_dials(tab, first_answer)
  start_over(tab)
  tab.click("Towns")
  expect tab.is_visible("1 of 12 towns lit") and tab.texts(css(".tile.lit")) == ["First Light"]
}

test "a hint and a selection are left behind on the way to a smaller town" {
  tab = open_tab("/?town=5")
  tab.click("Hint")
  touch(tab, block("C3–D4"))
  expect tab.is_visible("Pencil it in")
  tab.click("Towns")
  tab.click("First Light")
  expect tab.is_visible("Block A1–B2") and not tab.is_visible("Pencil it in")
}

test "in the next town, the keys start from its known generator, and set dials and not maybes" {
  tab = open_tab("/?town=5")
  touch(tab, dial("D4"))
  tab.press("m")
  tab.click("Towns")
  tab.click("First Light")
  tab.press("right")
  tab.press("1")
  expect tab.is_focused("Generator B1, set to 1")
}

test "a plain address opens the town that was played last" {
  tab = open_tab("/?town=2")
  set_dials(tab, "A1=6")
  tab.visit("/")
  expect tab.address() == "/?town=2" and readings(open_tab("/")) == "6 . . 2 . . . . ."
}

test "a random town's address gives a friend the same town" {
  tab = open_tab("/")
  tab.click("Towns")
  tab.click("Village")
  friend = open_tab(tab.address(), browser: "friend")
  expect tab.address().starts_with("/?town=village-") and tab.count(css(".dial")) == 9
  expect friend.texts(css(".map text")) == tab.texts(css(".map text"))
}

// The pinned towns are made by native code, and a player's by the page's JavaScript.
test "a link draws the very town that's pinned" {
  slug = each(
    "11",
    "2027-01-08",
    "village-0",
    "borough-23084",
    "city-7",
    "capital-99999",
    "hard-lesson",
    "hard-capital-99999",
  )
  (town, tab) = (town_named(slug), open_tab("/?town={slug}"))
  expect tab.texts(css("{dial(town.known.name())}.known")) == ["{numeral(town.known_position)}"]
  expect tab.count(css(".wire")) == town.wires.size and tab.count(css(".block")) == town.blocks.size
  for it in town.wires { expect tab.texts(css(wire(it.name()))) == ["{it.gap}"] }
  for it in town.blocks {
    shown = tab.texts(css("{block(it.lot.name())} .turns")).join("")
    expect shown.replace("−", "-").to_int() == it.turns
  }
}

test "today's town is another one tomorrow" {
  tab = open_tab("/")
  tab.click("Towns")
  tab.click("Today's town")
  expect tab.address() == "/?town={time.date(Clock.now())}"
  meters = tab.texts(css(".gap"))
  wait(24h)
  tab.click("Towns")
  tab.click("Today's town")
  expect tab.texts(css(".gap")) != meters
}

// A tab's clock starts at 09:00 UTC on 2027-03-01.
test "today's town goes by the player's own date" {
  (zone, date) = each(("Pacific/Honolulu", "2027-02-28"), ("UTC", "2027-03-01"))
  tab = open_blank_tab()
  tab.set_time_zone(zone)
  tab.visit("/")
  tab.click("Towns")
  tab.click("Today's town")
  expect tab.address() == "/?town={date}"
}

test "after the tour's last town comes a random Capital" {
  set_time_limit(120s)
  tab = open_tab("/?town=12")
  light(tab, "12")
  tab.click("Next town")
  expect tab.address().starts_with("/?town=capital-") and tab.count(css(".dial")) == 30
}

test "after a day's town comes a random Borough, and after a Village another" {
  set_time_limit(120s)
  (slug, answer, next) = each(
    ("2027-01-08", "11 8 9 11 / 4 12 8 4 / 5 10 6 7 / 5 9 5 3", "borough-"),
    ("village-0", "1 12 1 / 5 9 8 / 2 10 3", "village-"),
  )
  tab = open_tab("/?town={slug}")
  set_dials_like(tab, answer)
  tab.click("Next town")
  expect tab.address().starts_with("/?town={next}") and tab.address() != "/?town={slug}"
}

test "a link that names no town says so" {
  tab = open_tab("/?town=atlantis")
  expect tab.is_visible("That link names no town, so here's First Light.")
  expect tab.address() == "/?town=1"
}

test "Towns offers Crossed Wires and then the hard towns, each in its namesake's size" {
  (name, dials) = each(("Borough", 16), ("City", 25), ("Capital", 30))
  tab = open_tab("/")
  tab.click("Towns")
  expect tab.texts(css(".tile"))[16..]
    == ["Crossed Wires", "Hard Borough", "Hard City", "Hard Capital"]
  tab.click("Hard {name}")
  number =
    tab.address().strip_prefix("/?town=hard-{name.lower_ascii()}-") else panic("it's another kind")
  expect tab.is_visible("Hard {name} no. {number}") and tab.count(css(".dial")) == dials
}

test "after Crossed Wires comes a Hard Borough, and after a hard town another of its kind" {
  set_time_limit(120s)
  (slug, next) = each(("hard-lesson", "hard-borough-"), ("hard-city-7", "hard-city-"))
  tab = open_tab("/?town={slug}")
  light(tab, slug)
  tab.click("Next town")
  expect tab.address().starts_with("/?town={next}") and tab.address() != "/?town={slug}"
  tab.click("Towns")
  expect tab.is_visible("0 of 12 towns lit")
  expect tab.is_visible("Crossed Wires, lit") == (slug == "hard-lesson")
}
