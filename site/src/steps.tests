// What a player does and reads, for the page tests to share.
import test_tabs { BrowserTab, css, open_blank_tab }
import ./rules/phase { numeral }
import ./rules/samples { crossed_stall, dials_of, town_named }
import ./rules/supposition_search { solve_by_supposing }

pub const first_answer = "B1=1 C1=5 A2=9 B2=4 C2=12"

// The hint on show, and not the unseen card that keeps the map still.
pub const seen_hint = ".hint:not(.unseen)"

pub fn dial(name: Str) -> Text { ".dial[data-name={name}]" }
pub fn wire(name: Str) -> Text { ".wire[data-name='{name}']" }
pub fn block(name: Str) -> Text { ".block[data-name='{name}']" }

// What takes the pointer and the focus for a dial, a meter or a block on the map.
pub fn button_of(part: Str) -> Text { css("{part} [role=button]") }

pub fn open_in_window(slug: Str, width: Int, height: Int, has_touch: Bool = false) -> BrowserTab {
  tab = open_blank_tab()
  if has_touch { tab.add_touch_screen() }
  tab.resize(width, height)
  tab.visit("/?town={slug}")
  tab
}

pub fn touch(tab: BrowserTab, part: Str) { tab.click(button_of(part)) }

// Presses keys from a list such as "right 1 ctrl+z".
pub fn press_all(tab: BrowserTab, keys: Str) {
  for key in keys.words() { tab.press(key) }
}

// Sets dials from a list such as "B1=4 C1=12".
pub fn set_dials(tab: BrowserTab, settings: Str) {
  for setting in settings.words() {
    touch(tab, dial(setting[..2]))
    tab.click("Position {setting[3..]}")
  }
}

// Sets dials until the map reads like a picture such as "12 1 ? / ? 4 ?". It erases none.
pub fn set_dials_like(tab: BrowserTab, picture: Str) {
  for junction, position in dials_of(picture) {
    if tab.texts(css("{dial(junction.name())} .reading")) != ["{numeral(position)}"] {
      set_dials(tab, "{junction.name()}={numeral(position)}")
    }
  }
}

// Takes Crossed Wires as far as plain steps go.
pub fn set_the_stall(tab: BrowserTab) { set_dials_like(tab, crossed_stall) }

// Sets every dial of the open town to its answer. None of them may be right already.
pub fn light(tab: BrowserTab, slug: Str) {
  town = town_named(slug)
  for junction, position in solve_by_supposing(town).dials {
    if junction != town.known { set_dials(tab, "{junction.name()}={numeral(position)}") }
  }
}

// Chooses steps in the loop that's open, each given as "A1 to B1: +1".
pub fn choose_steps(tab: BrowserTab, steps: [Str]) {
  for step in steps { tab.click(step) }
}

pub fn pencil_in_hints(tab: BrowserTab, count: Int) {
  for _ in 0..count {
    tab.click("Hint")
    tab.click("Pencil it in")
  }
}

pub fn start_over(tab: BrowserTab) {
  tab.click("Start over")
  tab.click("Clear them")
}

pub fn has_class(tab: BrowserTab, part: Str, class: Str) -> Bool {
  tab.count(css("{part}.{class}")) == 1
}

// Every dial on the map, row by row, with a dot for a blank one.
pub fn readings(tab: BrowserTab) -> Text {
  tab.texts(css(".map .dial")).map(text => if text.is_empty() { "." } else { text }).join(" ")
}

pub fn is_at_the_stall(tab: BrowserTab) -> Bool {
  readings(tab) == crossed_stall.replace("/ ", "").replace("?", ".")
}

// What a screen reader says of a meter, which includes the generator that leads.
pub fn meter_label(tab: BrowserTab, name: Str) -> Text { tab.name_of(button_of(wire(name))) }

// All the words of the hint on show. A supposition's steps and its conflict each have a line.
pub fn hint_text(tab: BrowserTab) -> Text { tab.texts(css("{seen_hint} :is(p, li)")).join("\n") }

pub fn hint_button(tab: BrowserTab) -> Text { tab.texts(css("{seen_hint} button")).join("") }
