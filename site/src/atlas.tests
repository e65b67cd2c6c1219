import json
import random
import test_tabs { BrowserTab, css, open_tab }
import ./rules/marks { Marks }
import ./rules/notebook { Notebook, Sheet }
import ./rules/samples { at, town_named }
import ./steps { button_of, dial, light, press_all, readings, set_dials, start_over, touch, wire }

with test_tabs

const ambermouth = "Ambermouth The town for 2027-01-07"
const lampmouth = "Lampmouth City no. 7"

fn entries(tab: BrowserTab) -> List<Text> { tab.texts(css(".carry-on button")) }

// Opens Towns, reads Carry on, and closes it again.
fn look_up_entries(tab: BrowserTab) -> List<Text> {
  tab.click("Towns")
  found = entries(tab)
  expect tab.is_visible("Carry on") == not found.is_empty()
  tab.click("Close")
  found
}

// A sheet with one dial of the player's.
fn begun(slug: Str) -> Sheet {
  town = town_named(slug)
  var marks = Marks.start(town)
  marks.dials[at(if town.known == at("A1") { "B1" } else { "A1" })] = 1
  Sheet { marks }
}

test "Carry on leads back to the towns off the tour that have marks, the latest first" {
  set_time_limit(120s)
  tab = open_tab("/?town=city-7")
  set_dials(tab, "A1=1")
  tab.visit("/?town=2027-01-07")
  touch(tab, dial("A1"))
  tab.click("Maybe")
  tab.click("Position 3")
  tab.visit("/?town=borough-5")
  tab.click("Hint")
  tab.visit("/?town=1")
  set_dials(tab, "B1=1")
  tab.reload()
  saved = tab.stored(:unsent, "notebook")
  tab.click("Towns")
  expect entries(tab) == [ambermouth, lampmouth]
  expect tab.is_visible("The last 100 towns off the tour are kept.")
  tab.click(lampmouth)
  expect tab.address() == "/?town=city-7" and readings(tab).starts_with("1 . .")
  expect look_up_entries(tab) == [ambermouth, lampmouth]
  expect tab.stored(:unsent, "notebook") == saved
  set_dials(tab, "B1=2")
  expect look_up_entries(tab) == [lampmouth, ambermouth]
}

test "a town is listed while it has a mark, until it's first lit" {
  tab = open_tab("/?town=village-0")
  touch(tab, wire("A1–B1"))
  expect look_up_entries(tab) == ["Amberbridge Village no. 0"]
  start_over(tab)
  expect look_up_entries(tab) == []
  tab.click("Undo")
  expect look_up_entries(tab) == ["Amberbridge Village no. 0"]
  light(tab, "village-0")
  expect readings(tab) == "1 12 1 5 9 8 2 10 3" and look_up_entries(tab) == []
  start_over(tab)
  set_dials(tab, "A1=1")
  expect readings(tab).starts_with("1 ") and look_up_entries(tab) == []
}

test "Carry on counts the marks that Drop would bring back" {
  tab = open_tab("/?town=village-0")
  tab.click("Suppose")
  expect look_up_entries(tab) == []
  tab.click("Drop")
  set_dials(tab, "A1=1")
  tab.click("Suppose")
  tab.click("Erase")
  expect look_up_entries(tab) == ["Amberbridge Village no. 0"]
  tab.click("Keep")
  expect look_up_entries(tab) == []
  tab.click("Undo")
  expect look_up_entries(tab) == ["Amberbridge Village no. 0"]
  tab.click("Drop")
  expect readings(tab).starts_with("1 ")
}

test "Carry on lists Crossed Wires and the hard towns" {
  tab = open_tab("/?town=hard-lesson")
  touch(tab, wire("A1–B1"))
  tab.visit("/?town=hard-city-7")
  touch(tab, wire("A1–A2"))
  expect look_up_entries(tab)
    == ["Lampmouth Hard City no. 7", "Crossed Wires A lesson in supposing"]
}

test "Carry on follows another tab while it's open, and works by keyboard" {
  (tab, other) = (open_tab("/"), open_tab("/?town=city-7"))
  tab.press_in("Towns", "enter")
  set_dials(other, "A1=1")
  expect entries(tab) == [lampmouth]
  other.visit("/?town=2027-01-07")
  set_dials(other, "A1=3")
  expect entries(tab) == [ambermouth, lampmouth]
  tab.press_in("Hard Capital", "tab")
  tab.press("tab")
  expect tab.is_focused(lampmouth)
  tab.press("enter")
  expect tab.address() == "/?town=city-7" and readings(tab).starts_with("1 . .")
}

test "when another tab takes away the focused entry, keys still don't reach the town" {
  (tab, other) = (open_tab("/"), open_tab("/?town=city-7"))
  set_dials(other, "A1=1")
  tab.press("right")
  tab.click("Towns")
  tab.focus(lampmouth)
  start_over(other)
  expect entries(tab) == []
  tab.press("5")
  tab.press("escape")
  expect not tab.is_visible("The tour") and readings(tab) == "12 . . . . ."
}

// A link to city-07 opens City no. 7, but not with the marks that are saved under that name.
test "Carry on skips a saved name that names no town" {
  var notebook = Notebook {}
  for slug in ["atlantis", "moon-1", "city-7", "city-07", "city-100000", "2027-02-30", ""] {
    notebook.write(slug, begun("city-7"), false)
  }

  tab = open_tab("/")
  tab.store(:unsent, "notebook", json.encode(notebook))
  expect look_up_entries(tab) == [lampmouth]
}

test "a hundred entries fit a phone, below the tour and the new towns" {
  set_time_limit(120s)
  var notebook = Notebook {}
  for seed in 0..100 {
    notebook.write("capital-{seed}", begun("capital-{seed}"), false)
  }

  tab = open_tab("/?town=capital-100")
  tab.resize(360, 700)
  tab.store(:unsent, "notebook", json.encode(notebook))
  set_dials(tab, "A1=1")
  tab.click("Towns")
  expect tab.texts(css(".carry-on small")) == List.filled_by(100, i => "Capital no. {100 - i}")
  expect not tab.overflows_horizontally(css("html"))
    and not tab.overflows_horizontally(css(".atlas"))
  (atlas, list) = (tab.bounding_box(css(".atlas")), tab.bounding_box(css(".carry-on")))
  expect atlas.x >= 0.0 and atlas.x + atlas.width <= 360.0
  expect tab.bounding_box("Great Voltham").y < list.y and tab.bounding_box("Capital").y < list.y
  tab.click("Arcbury Capital no. 1")
  expect tab.address() == "/?town=capital-1" and tab.count(css(".dial.set")) == 2
}

type Action = dial | maybe | arrow | erase | hint | start_over | undo | light | travel

// Each town's slug and entry. The tour's town should never be listed.
const towns: List<(Text, Text)> = [
  ("village-0", "Amberbridge Village no. 0"),
  ("village-1", "Arcbury Village no. 1"),
  ("village-2", "Coilcombe Village no. 2"),
  ("2027-01-07", "Ambermouth The town for 2027-01-07"),
  ("2", ""),
]

fn act(action: Action, tab: BrowserTab, slug: Str) {
  match action {
    :dial => press_on_b2(tab, "1")
    :maybe => press_on_b2(tab, "m 2 m")
    :arrow => press_on_b2(tab, "shift+up")
    :erase => press_on_b2(tab, "backspace")
    :hint => tab.press("h")
    :undo => tab.press("ctrl+z")
    :start_over | :light => {
      if tab.is_enabled("Start over") { start_over(tab) }
      if action == :light { light(tab, slug) }
    }
    :travel => tab.visit("/?town={slug}")
  }
}

fn press_on_b2(tab: BrowserTab, keys: Str) {
  tab.press_in(button_of(dial("B2")), "enter")
  press_all(tab, keys)
}

// What should be listed is read off the player's own tab: a town has marks if it can be started
// over, and was played if the notebook changed.
test "whatever is played, Towns leads to just the unfinished towns that were never lit" {
  set_time_limit(5m)
  var rng = random.new(each(0..3)), here = 0, listed = List<Text>(), lit = Set<Text>()
  (player, watcher) = (open_tab("/?town=village-0"), open_tab("/?town=1"))
  watcher.click("Towns")
  common: List<Action> = [:dial, :maybe, :arrow, :erase, :start_over, :travel, :travel]
  actions = common + Action.all
  for _ in 0..50 {
    action = actions[rng.below(actions.size)]
    if action == :travel { here = rng.below(towns.size) }
    (slug, entry) = towns[here]
    before = player.stored(:unsent, "notebook")
    act(action, player, slug)
    if player.is_visible("Next town") { lit.add(slug) }
    if player.stored(:unsent, "notebook") != before {
      listed.retain(other => other != entry)
      if player.is_enabled("Start over") and not lit.has(slug) and slug != "2" {
        listed.insert(0, entry)
      }
    }

    expect entries(watcher) == listed
  }
}
