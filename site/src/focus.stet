// Which dial of the map has the focus. That's the one that a screen reader names.
import browser
import ./rules/grid { Junction }
import ./rules/town { Town }

pub fn dial_id(junction: Junction) -> HtmlName { "dial-{junction.column}-{junction.row}" }

pub fn dial_in(town: Town) -> Junction? {
  (id, _) = try Window.find(".dial [id]", "id").first_where(((_, has_focus)) => has_focus)
  town.junctions().first_where(junction => dial_id(junction) == id)
}

pub fn move_to(junction: Junction) { Window.focus(dial_id(junction)) }

pub fn move_without_scrolling(junction: Junction) {
  document.get_element_by_id(dial_id(junction))?.focus(prevent_scroll: true)
}
