// Two tabs of one browser play at random, beside a plain model of what each should show.
import random
import test_tabs { BrowserTab, css, open_tab }
import ./guide/reader { Reader }
import ./rules/marks { Marks }
import ./rules/samples { town_named }
import ./rules/town { Dials, Town }
import ./steps { button_of, dial, hint_text, readings, seen_hint, start_over }

with test_tabs

const titles: List<Text> = ["First Light", "Candlewick"]

type Action =
  | turn_dial
  | suppose
  | keep
  | drop
  | undo
  | redo
  | start_over
  | hint
  | hint_here
  | travel
  | reload

data ModelSheet { dials: Dials, opened_with: Dials? = none }

// `town` is a position in `titles`.
data ModelTab {
  town: Int,
  past: List<ModelSheet> = [],
  future: List<ModelSheet> = [],
  has_hint: Bool = false,
}

data Model { towns: List<Town>, sheets: List<ModelSheet>, tabs: List<ModelTab> }

fn blank(town: Town) -> ModelSheet {
  ModelSheet { dials: Map.of_pairs([(town.known, town.known_position)]) }
}

// Every tab that's in this town loses its hint, and the other one its history too.
fn Model.show(edit self, who: Int, sheet: ModelSheet) {
  town = @tabs[who].town
  @sheets[town] = sheet
  @tabs[who].has_hint = false
  if @tabs[1 - who].town == town { @tabs[1 - who] = ModelTab { town } }
}

fn Model.move(edit self, who: Int, sheet: ModelSheet) {
  before = @sheets[@tabs[who].town]
  if sheet == before { return }
  @tabs[who].past.push(before)
  @tabs[who].future.clear()
  @show(who, sheet)
}

fn act(action: Action, tab: BrowserTab, who: Int, edit model: Model, edit rng: random.Rng) {
  here = model.tabs[who].town
  (town, sheet) = (model.towns[here], model.sheets[here])
  dials = sheet.dials
  match action {
    :turn_dial => {
      // With only these hours no town is lit, and a key often takes a dial back.
      (junction, hour) = (town.junctions()[rng.below(4)], 1 + rng.below(3))
      tab.press_in(button_of(dial(junction.name())), "enter")
      tab.press("{hour}")
      var turned = copy dials
      if dials.get(junction) == hour {
        turned.swap_remove(junction)
      } else {
        turned[junction] = hour
      }

      if junction != town.known { model.move(who, ModelSheet { ..sheet, dials: turned }) }
    }
    :suppose | :keep => {
      tab.press(action.name[..1])
      had_hint = model.tabs[who].has_hint
      opened_with = if action == :keep { none } else { some(sheet.opened_with else dials) }
      model.move(who, ModelSheet { dials, opened_with })
      model.tabs[who].has_hint = had_hint
    }
    :drop => {
      tab.press("d")
      model.move(who, ModelSheet { dials: sheet.opened_with else dials })
    }
    :undo => {
      tab.press("ctrl+z")
      earlier = model.tabs[who].past.pop() else return
      model.tabs[who].future.push(sheet)
      model.show(who, earlier)
    }
    :redo => {
      tab.press("ctrl+shift+z")
      later = model.tabs[who].future.pop() else return
      model.tabs[who].past.push(sheet)
      model.show(who, later)
    }
    :start_over => if sheet != blank(town) {
      start_over(tab)
      model.move(who, blank(town))
    }
    :hint => {
      tab.click("Hint")
      model.tabs[who].has_hint = true
    }
    :hint_here => {
      tab.press("b")
      tab.press("shift+h")
      if not tab.is_visible("There's no hint for this block right now.") {
        model.tabs[who].has_hint = true
      }
    }
    :travel => {
      tab.click("Towns")
      tab.click(titles[1 - here])
      model.tabs[who] = ModelTab { town: 1 - here }
    }
    :reload => {
      tab.reload()
      model.tabs[who] = ModelTab { town: here }
    }
  }
}

fn compare(tab: BrowserTab, expected: ModelTab, model: Model) {
  town = model.towns[expected.town]
  ModelSheet { dials, opened_with } = model.sheets[expected.town]
  hours = town.junctions().map(it => dials.get(it).map(hour => "{(hour + 11) % 12 + 1}") else ".")
  expect tab.texts(css(".heading h2")) == [titles[expected.town]]
  expect readings(tab) == hours.join(" ")
  expect tab.is_visible("Drop") == (opened_with is not none)
  expect tab.is_disabled("Undo") == expected.past.is_empty()
  expect tab.is_disabled("Redo") == expected.future.is_empty()
  expect tab.count(css(seen_hint)) == Int(expected.has_hint)
  if expected.has_hint {
    reader = Reader { town, marks: Marks { dials } }
    expect reader.accept(hint_text(tab).replace("One of your marks is off. ", "")) is not none
  }
}

test "two tabs agree with a plain model of moves, trials, Undo, Redo, hints, travel and reloads" {
  set_time_limit(120s)
  var rng = random.new(each(0..4)), who = 0
  towns: List<Town> = [town_named("1"), town_named("2")]
  var model = Model { towns, sheets: towns.map(blank), tabs: List.filled(2, ModelTab { town: 0 }) }
  tabs = [open_tab("/?town=1"), open_tab("/?town=1")]

  // Each tab has a long turn, mostly of moves, so that a history builds up.
  common: List<Action> = [:turn_dial, :turn_dial, :suppose, :undo, :undo, :redo, :hint]
  actions = common + common + Action.all
  for _ in 0..150 {
    if rng.below(6) == 0 { who = 1 - who }
    act(actions[rng.below(actions.size)], tabs[who], who, edit model, edit rng)
    for i, tab in tabs { compare(tab, model.tabs[i], model) }
  }
}

test "what another tab saves can't move the known generator" {
  tab = open_tab("/")
  tab.click("Hint")
  tab.store(
    :unsent,
    "notebook",
    `{"sheets":{"1":{"marks":{"dials":[[{"column":0,"row":0},5],[{"column":1,"row":0},1]]}}}}`,
  )
  expect readings(tab) == "12 1 . . . ." and tab.count(css(seen_hint)) == 0
}

test "a hint is given however many the saved sheet has counted" {
  tab = open_tab("/")
  tab.store(
    :unsent,
    "notebook",
    "\{\"sheets\":\{\"1\":\{\"hints_given\":{each(9007199254740991, 1 << 56)}\}\}\}",
  )
  tab.click("Hint")
  expect tab.is_visible("Pencil it in")
}
